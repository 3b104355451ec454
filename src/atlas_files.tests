// These tests save small stand-ins for an atlas, so that they can try a fault at every step.
import file_details
import tasks
import server/scenarios { CommandResult, main_host, read_file, run_command, write_file }
import ./disks { disk_contents, file_names }

// The command `NAME RUN` saves the pair of that run.
fn main() -> u8 {
  [name, run] = Env.args() else panic("expected NAME and RUN")
  save(name, picture_of(run), json_of(run)) catch e { return io.report(1, "{e}") }
  0
}

fn picture_of(run: Str) -> Text { "the picture that {run} drew" }

fn json_of(run: Str) -> Text { "{run}'s JSON" }

data Pair { picture: Text?, json: Text? }

fn pair_of(run: Str) -> Pair { Pair { picture: picture_of(run), json: json_of(run) } }

fn pair_at(name: Str) -> Pair {
  Pair { picture: read_file("{name}.ppm"), json: read_file("{name}.json") }
}

fn Pair.can_be_loaded(self) -> Bool { @json is some(text) and not text.is_empty() }

fn set_mode(path: Path, mode: Int) {
  main_host().run_function(() => file_details.chmod(path, mode) catch e { panic("{e}") })
}

fn mode_of(path: Path) -> Int? {
  found = main_host().run_function(() => file_details.metadata(path, true) catch e { panic("{e}") })
  found.map(file => file.mode & 0o777)
}

fn link(at: Path, to: Path) {
  main_host().run_function(() => file_details.make_symlink(to, at) catch e { panic("{e}") })
}

// What's at a.ppm and a.json to begin with, and the name under which their bytes are kept.
table Start | kept_as: Str {
  nothing   | "a"
  files     | "a"
  links     | "art/a"
}

fn with_start(start: Start, scene: fn()) {
  scenarios.run(main, autostart: false, () => {
    if start is not :nothing {
      write_file("{start.kept_as}.ppm", picture_of("old"))
      write_file("{start.kept_as}.json", json_of("old"))
    }

    if start is :links {
      link("a.ppm", to: "art/a.ppm")
      link("a.json", to: "art/a.json")
    }

    main_host().run_function(() => io.sync_tree(".") catch e { panic("{e}") })
    scene()
  })
}

fn expect_just_two_files(start: Start) {
  expect file_names() == ["{start.kept_as}.json", "{start.kept_as}.ppm"]
}

test "however a run ends, no game loads a mixed pair, and a second run mends all" with scenarios {
  start = each(Start.all)
  with_start(start, () => {
    before = pair_at(start.kept_as)
    result = simulate(() => run_command("a new"))
    left = pair_at(start.kept_as)
    expect left == before or left == pair_of("new") or not left.can_be_loaded()
    if result.exit_code == 0 { expect left == pair_of("new") }

    expect run_command("a new") == CommandResult {}
    expect pair_at(start.kept_as) == pair_of("new")
    expect_just_two_files(start)
  })
}

test "a stopped run's hidden files are cleared away, even if its JSON is deleted" with scenarios {
  start = each(Start.all)
  with_start(start, () => {
    _ = simulate(only: [:crash], () => run_command("a new"))
    scenarios.remove_file("{start.kept_as}.json")
    expect run_command("a new") == CommandResult {}
    expect_just_two_files(start)
  })
}

test "each file keeps its mode, even if a run was stopped on the way" with scenarios {
  start = each(Start.files, Start.links)
  with_start(start, () => {
    set_mode(if start is :links { "art/a.ppm" } else { "a.ppm" }, 0o640)
    set_mode(if start is :links { "art/a.json" } else { "a.json" }, 0o600)
    _ = simulate(only: [:crash], () => run_command("a new"))
    expect run_command("a new") == CommandResult {}
    expect mode_of("a.ppm") == 0o640 and mode_of("a.json") == 0o600
  })
}

test "runs that overlap all succeed, and leave the whole pair of one of them" with scenarios {
  start = each(Start.all)
  with_start(start, () => {
    commands: List<Text> = ["a one", "./a two", "{start.kept_as} three", "b four"]
    results = simulate(only: [], () => tasks.map_index(4, i => run_command(commands[i])))
    expect results.all(result => result == CommandResult {})
    expect ["one", "two", "three"].any(run => pair_at(start.kept_as) == pair_of(run))
    expect pair_at("b") == pair_of("four") and file_names().size == 4
  })
}

test "a second run may begin at any step of the first, even by way of links" with scenarios {
  start = each(Start.all)
  with_start(start, () => scenarios.check_concurrent("a one", "{start.kept_as} two"))
}

type Obstacle = nothing | file | folder | read_only | link_to_nowhere

fn Obstacle.put(self, at: Path) {
  match self {
    :nothing => {}
    :file => write_file(at.display(), "old")
    :folder => write_file("{at.display()}/keep.txt", "keep")
    :read_only => {
      write_file(at.display(), "old")
      set_mode(at, 0o444)
    }
    :link_to_nowhere => link(at, to: "nowhere/file")
  }
}

fn Obstacle.blocks(self) -> Bool { self is :folder | :read_only | :link_to_nowhere }

test "if either file can't be replaced, it's named, and nothing changes" with scenarios {
  (at_picture, at_json) = (each(Obstacle.all), each(Obstacle.all))
  with_start(:nothing, () => {
    at_picture.put("a.ppm")
    at_json.put("a.json")
    before = disk_contents()
    result = run_command("a new")
    if at_picture.blocks() or at_json.blocks() {
      expect result.exit_code == 1 and disk_contents() == before
      expect result.stderr.contains(if at_picture.blocks() { "a.ppm" } else { "a.json" })
    } else {
      expect result == CommandResult {} and pair_at("a") == pair_of("new")
    }
  })
}

test "with too little room for both new files, nothing changes" with scenarios {
  (start, room) = (each(Start.all), each(0..40))
  with_start(start, () => {
    before = disk_contents()
    main_host().edit_disk(disk => { disk.free_bytes = room })
    result = run_command("a new")
    if room >= picture_of("new").size + json_of("new").size {
      expect result == CommandResult {} and pair_at(start.kept_as) == pair_of("new")
    } else {
      expect result.exit_code == 1 and disk_contents() == before
      expect result.stderr.contains("a.ppm")
    }
  })
}

test "whichever change the disk refuses, the JSON stays if the picture does" with scenarios {
  (start, step) = (each(Start.all), each(0..=24))
  with_start(start, () => {
    (before, contents) = (pair_at(start.kept_as), disk_contents())
    main_host().edit_disk(disk => { disk.failing_changes = [step] })
    result = run_command("a new")
    left = pair_at(start.kept_as)
    if left.picture == before.picture {
      expect result.exit_code == 1 and disk_contents() == contents
    } else {
      expect left == pair_of("new") or (result.exit_code == 1 and not left.can_be_loaded())
    }

    if step == 24 { expect result.exit_code == 0 }  // So no step was left out.
  })
}

test "if there's no such folder, or it's read-only, the picture is named" with scenarios {
  with_start(:links, () => {
    before = disk_contents()
    set_mode("art", 0o555)
    name = each("nowhere/a", "art/a.ppm/a", "art/a")
    result = run_command("{name} new")
    expect result.exit_code == 1
      and result.stderr.contains("{name}.ppm")
      and disk_contents() == before
  })
}

test "a folder or a JSON that may be written but not read is no obstacle" with scenarios {
  with_start(:links, () => {
    if each(true, false) { set_mode("art", 0o300) } else { set_mode("art/a.json", 0o200) }
    results = simulate(only: [], () => tasks.map_index(2, i => run_command("art/a {i}")))
    expect results.all(result => result == CommandResult {})
    expect pair_at("art/a") == pair_of("0") or pair_at("art/a") == pair_of("1")
    expect_just_two_files(:links)
  })
}

test "a link to /dev/null throws that file away" with scenarios {
  with_start(:nothing, () => {
    link("a.ppm", to: "/dev/null")
    link("b.json", to: "/dev/null")
    for name in ["a", "b"] { expect run_command("{name} new") == CommandResult {} }
    expect file_names() == ["a.json", "b.ppm"]
    expect read_file("a.json") == json_of("new") and read_file("b.ppm") == picture_of("new")
  })
}
