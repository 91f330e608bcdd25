// The older packer and fixed-threshold reader, which are in legacy/omr.c. legacy.c is the glue.
import ./scan { Answer, Scan }

// The old reader's raw values, and its answer to each question.
pub data OldReading { scan: Scan, answers: List<Answer> } where answers.size == scan.questions

pub port Legacy {
  pack(scan: Scan) readonly -> List<u8>

  // Returns none unless the bytes are exactly one undamaged record.
  read(record: [u8]) readonly -> OldReading?
}
