// What read_batch.stet and settle_batch.stet share.
import error
import system

pub const folder_options = system.TreeOptions { max_total_bytes: Size.largest(), mode: 0o666 }

pub fn refuse_if_empty(scans: [u8]) {
  if scans.is_empty() { fail error.other("the file of scans is empty") }
}
