// The C side of legacy.stet. It only moves values between Stet's types and the old code's.
// files: legacy
// cc: -Ilegacy legacy/omr.c
#include <stdlib.h>
#include <string.h>
#include "omr.h"
#include "stet.h"

// A Scan's type keeps each of its values within its field, so packing can't fail.
static Bytes legacy_pack(Scan scan) {
  struct omr_sheet sheet = {
    .serial = scan.serial, .questions = scan.questions, .choices = scan.choices,
    .length = scan.length, .row_count = scan.rows.size,
  };
  for (size_t r = 0; r < scan.rows.size; r++) {
    sheet.rows[r].position = scan.rows.data[r].position;
    memcpy(sheet.rows[r].darkness, scan.rows.data[r].bubbles.data, sheet.choices);
  }

  uint8_t record[OMR_MAX_RECORD];
  size_t size = omr_pack(&sheet, record);
  if (size == 0) abort();
  return stet_bytes(record, size);
}

static Scan scan_of(const struct omr_sheet *sheet) {
  Scan scan = {
    .serial = sheet->serial, .questions = sheet->questions, .choices = sheet->choices,
    .length = sheet->length,
  };
  for (int r = 0; r < sheet->row_count; r++) {
    const struct omr_row *row = &sheet->rows[r];
    stet_push(&scan.rows, (Row){row->position, stet_bytes(row->darkness, sheet->choices)});
  }
  return scan;
}

static Answer answer_of(int code) {
  if (code == OMR_BLANK) return (Answer){.kind = Answer_blank};
  if (code == OMR_MULTIPLE) return (Answer){.kind = Answer_multiple};
  return (Answer){.kind = Answer_single, .single = code};
}

static OldReadingOrNone legacy_read(Bytes record) {
  struct omr_sheet sheet;
  size_t size = omr_unpack(record.data, record.size, &sheet);
  if (size == 0 || size != record.size) return (OldReadingOrNone){.is_some = false};

  OldReading reading = {.scan = scan_of(&sheet)};
  for (int question = 0; question < sheet.questions; question++) {
    stet_push(&reading.answers, answer_of(omr_answer(&sheet, question)));
  }
  return (OldReadingOrNone){.is_some = true, .value = reading};
}
