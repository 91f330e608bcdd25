/* The scanner's packed records, and the fixed-threshold reader that the board has used so far.
 *
 * THE FORM has one row of bubbles for each question, with a timing mark beside it. Distances are in
 * tenths of a millimetre. The first row is 200 from the top edge, the rows are 40 apart, and the
 * bottom edge is 100 below the last.
 *
 * THE SCANNER stores a row whenever it sees a timing mark: how far the mark was from the edge that
 * went in first, and the darkness of each bubble beside it, from the scanner's left to its right.
 *
 * A FILE is one record after another, each for one sheet. Numbers have their highest bit first.
 *
 *     bits  field
 *       32  "OMR1"
 *       32  the serial number that is printed on the sheet
 *        8  questions on the form, 1 to 200
 *        8  choices for each question, 2 to 8
 *       16  the sheet's length, as measured while it was fed
 *        8  rows that were seen, and then for each row, with no padding:
 *             14  the position of its timing mark
 *              6  for each choice, its darkness, from 0 (white) to 63 (black)
 *     0..7  padding to a whole byte, written as zeros and ignored when read
 *       32  the CRC-32 of all of the above
 */
#ifndef OMR_H
#define OMR_H

#include <stddef.h>
#include <stdint.h>

#define OMR_MAX_QUESTIONS 200
#define OMR_MIN_CHOICES 2
#define OMR_MAX_CHOICES 8
#define OMR_MAX_ROWS 255
#define OMR_MAX_RECORD 1994 /* bytes, for the most rows of the most choices */

#define OMR_THRESHOLD 28 /* A bubble that is at least this dark is a mark. */
#define OMR_BLANK (-1)
#define OMR_MULTIPLE (-2)

struct omr_row {
  uint16_t position;
  uint8_t darkness[OMR_MAX_CHOICES];
};

struct omr_sheet {
  uint32_t serial;
  uint8_t questions;
  uint8_t choices;
  uint16_t length;
  uint8_t row_count;
  struct omr_row rows[OMR_MAX_ROWS];
};

/* Writes the sheet's record and returns its size, or 0 if a value doesn't fit its field. */
size_t omr_pack(const struct omr_sheet *sheet, uint8_t record[OMR_MAX_RECORD]);

/* Reads the record at the start of `data` and returns its size, or 0 if it's damaged. */
size_t omr_unpack(const uint8_t *data, size_t size, struct omr_sheet *sheet);

/* Returns the marked choice, OMR_BLANK or OMR_MULTIPLE. Questions and choices count from 0.
 *
 * It takes the nth row that was seen for the nth question. So it misreads a reversed sheet, and
 * every answer after a missing row. Those faults stay, since this is what past results came from. */
int omr_answer(const struct omr_sheet *sheet, int question);

#endif
