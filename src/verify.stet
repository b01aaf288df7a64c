// Reads a file, and makes every check on it.
import ./controls
import ./layout { Layout }
import ./records { BatchFile }
import ./reversals

// Fails with a `records.Invalid` at the first problem.
pub fn read(layout: Layout, bytes: [u8]) -> BatchFile {
  from bytes

  var file = records.read(layout, bytes)
  reversals.resolve(layout, edit file.records)
  controls.verify(layout, file)
  file
}
