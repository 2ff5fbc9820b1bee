// The older C library in ttlib/, which runs in a process of its own. tables.c answers the port.
import glue
import grants
import ./grid { Grid }

// The tables that the library has loaded.
pub foreign type TableSet

// `checksum` changes if the table files do.
pub data Contents { grids: List<Grid>, checksum: u64 }

pub port Tables {
  TableSet.load(folder: grants.Readable) -> TableSet fails glue.LibraryError
  TableSet.contents(self) readonly -> Contents
}
