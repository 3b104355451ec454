// Ways to see what's on the simulated machine's disk, for the other tests.
import server/scenarios { main_host }

pub data Contents { files: Map<Text, List<u8>>, folders: Set<Text> }

// Compare this before and after a run, to see that it wrote nothing at all.
pub fn disk_contents() -> Contents {
  main_host()
    .edit_disk(disk => Contents { files: disk.files, folders: Set.of(disk.folders.keys()) })
}

pub fn file_names() -> List<Text> { disk_contents().files.keys().sorted() }
