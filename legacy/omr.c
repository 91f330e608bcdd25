#include "omr.h"

#include <string.h>

#define MAGIC 0x4f4d5231u /* "OMR1" */
#define HEADER_BYTES 13
#define CRC_BYTES 4
#define POSITION_BITS 14
#define DARKNESS_BITS 6

static uint32_t checksum(const uint8_t *data, size_t size) {
  uint32_t crc = 0xffffffffu;
  for (size_t i = 0; i < size; i++) {
    crc ^= data[i];
    for (int bit = 0; bit < 8; bit++) crc = (crc >> 1) ^ (crc & 1 ? 0xedb88320u : 0);
  }
  return ~crc;
}

/* `at` counts bits. The bytes have to start as zeros. */
static void put_bits(uint8_t *data, size_t *at, uint32_t value, int count) {
  for (; count > 0; count--, (*at)++) data[*at / 8] |= (value >> (count - 1) & 1) << (7 - *at % 8);
}

static uint32_t get_bits(const uint8_t *data, size_t *at, int count) {
  uint32_t value = 0;
  for (; count > 0; count--, (*at)++) value = value << 1 | (data[*at / 8] >> (7 - *at % 8) & 1);
  return value;
}

static int is_known_form(const struct omr_sheet *sheet) {
  return sheet->questions >= 1 && sheet->questions <= OMR_MAX_QUESTIONS &&
         sheet->choices >= OMR_MIN_CHOICES && sheet->choices <= OMR_MAX_CHOICES;
}

static size_t bytes_before_crc(const struct omr_sheet *sheet) {
  size_t row_bits = POSITION_BITS + DARKNESS_BITS * sheet->choices;
  return HEADER_BYTES + (sheet->row_count * row_bits + 7) / 8;
}

size_t omr_pack(const struct omr_sheet *sheet, uint8_t record[OMR_MAX_RECORD]) {
  if (!is_known_form(sheet)) return 0;
  size_t body = bytes_before_crc(sheet), at = 0;
  memset(record, 0, body + CRC_BYTES);

  put_bits(record, &at, MAGIC, 32);
  put_bits(record, &at, sheet->serial, 32);
  put_bits(record, &at, sheet->questions, 8);
  put_bits(record, &at, sheet->choices, 8);
  put_bits(record, &at, sheet->length, 16);
  put_bits(record, &at, sheet->row_count, 8);
  for (int r = 0; r < sheet->row_count; r++) {
    const struct omr_row *row = &sheet->rows[r];
    if (row->position >> POSITION_BITS) return 0;
    put_bits(record, &at, row->position, POSITION_BITS);
    for (int c = 0; c < sheet->choices; c++) {
      if (row->darkness[c] >> DARKNESS_BITS) return 0;
      put_bits(record, &at, row->darkness[c], DARKNESS_BITS);
    }
  }

  at = body * 8;
  put_bits(record, &at, checksum(record, body), 32);
  return body + CRC_BYTES;
}

size_t omr_unpack(const uint8_t *data, size_t size, struct omr_sheet *sheet) {
  size_t at = 0;
  if (size < HEADER_BYTES || get_bits(data, &at, 32) != MAGIC) return 0;
  sheet->serial = get_bits(data, &at, 32);
  sheet->questions = get_bits(data, &at, 8);
  sheet->choices = get_bits(data, &at, 8);
  sheet->length = get_bits(data, &at, 16);
  sheet->row_count = get_bits(data, &at, 8);

  size_t body = bytes_before_crc(sheet), crc_at = body * 8;
  if (!is_known_form(sheet) || size < body + CRC_BYTES) return 0;
  if (get_bits(data, &crc_at, 32) != checksum(data, body)) return 0;

  for (int r = 0; r < sheet->row_count; r++) {
    struct omr_row *row = &sheet->rows[r];
    row->position = get_bits(data, &at, POSITION_BITS);
    for (int c = 0; c < sheet->choices; c++) row->darkness[c] = get_bits(data, &at, DARKNESS_BITS);
  }
  return body + CRC_BYTES;
}

int omr_answer(const struct omr_sheet *sheet, int question) {
  int answer = OMR_BLANK;
  if (question >= sheet->row_count) return answer;
  for (int c = 0; c < sheet->choices; c++) {
    if (sheet->rows[question].darkness[c] < OMR_THRESHOLD) continue;
    answer = answer == OMR_BLANK ? c : OMR_MULTIPLE;
  }
  return answer;
}
