// Most draws of a garden have a wish that can't be bred for in time. These are the attempts, from
// garden 1 on, at which each number first gave a draw that the planner could win.
//
// They're written out so that a change to the planner can't change a garden. Never edit them.
import ./plot { last_number }

pub const attempts: [u8; last_number] = [
  30, 8, 41, 1, 16, 20, 4, 21, 10, 37, 0, 4, 28, 9, 19, 34, 17, 14, 1, 22,
  1, 44, 6, 68, 14, 5, 10, 44, 43, 9, 3, 3, 21, 11, 4, 16, 21, 2, 4, 16,
  18, 10, 12, 60, 24, 9, 22, 3, 11, 25, 35, 7, 18, 53, 7, 21, 13, 7, 16, 66,
  4, 3, 13, 32, 0, 8, 11, 29, 2, 18, 1, 7, 3, 19, 25, 27, 7, 18, 4, 0,
  0, 21, 2, 4, 0, 8, 20, 6, 18, 33, 40, 6, 18, 6, 4, 42, 22, 55, 13, 67,
  3, 7, 44, 14, 42, 19, 2, 2, 16, 19, 10, 23, 25, 27, 22, 6, 14, 12, 28, 5,
  19, 29, 22, 7, 23, 0, 37, 5, 31, 17, 5, 15, 11, 0, 0, 3, 12, 44, 10, 37,
  15, 17, 3, 2, 19, 91, 10, 0, 20, 3, 18, 13, 71, 12, 2, 8, 46, 9, 35, 30,
  32, 7, 8, 16, 53, 33, 17, 123, 41, 1, 1, 8, 34, 3, 12, 5, 1, 1, 66, 13,
  8, 0, 19, 0, 29, 32, 2, 0, 6, 2, 34, 47, 2, 2, 8, 2, 4, 19, 28, 0,
  5, 1, 32, 28, 25, 31, 23, 4, 13, 8, 31, 17, 29, 41, 56, 48, 3, 40, 11, 16,
  25, 8, 52, 64, 3, 4, 24, 21, 1, 25, 0, 13, 34, 29, 28, 17, 26, 22, 16, 41,
  5, 9, 26, 22, 0, 22, 16, 40, 10, 1, 1, 11, 2, 26, 30, 29, 31, 17, 41, 4,
  15, 1, 0, 34, 40, 15, 16, 13, 5, 28, 20, 10, 3, 75, 3, 19, 2, 6, 10, 29,
  29, 41, 15, 10, 21, 8, 13, 11, 17, 20, 50, 16, 2, 30, 17, 8, 0, 25, 20, 38,
  43, 74, 4, 15, 1, 5, 6, 23, 3, 43, 9, 2, 4, 1, 6, 6, 26, 19, 36, 9,
  11, 21, 1, 11, 19, 3, 5, 5, 22, 17, 30, 4, 5, 97, 0, 1, 16, 92, 14, 2,
  20, 0, 42, 6, 10, 2, 11, 12, 1, 0, 10, 16, 79, 11, 38, 43, 23, 6, 15, 6,
  27, 13, 26, 13, 4, 24, 4, 5, 15, 1, 9, 6, 10, 57, 0, 29, 1, 4, 3, 9,
  31, 51, 68, 152, 2, 8, 9, 18, 3, 1, 5, 1, 33, 1, 7, 25, 9, 30, 0, 51,
  28, 12, 2, 10, 57, 43, 7, 12, 23, 46, 6, 27, 2, 13, 13, 10, 36, 13, 6, 5,
  32, 119, 2, 15, 8, 16, 4, 2, 74, 3, 27, 10, 4, 25, 16, 45, 19, 18, 9, 2,
  5, 4, 5, 2, 4, 6, 11, 1, 24, 19, 28, 23, 26, 7, 9, 27, 3, 6, 7, 2,
  3, 26, 16, 48, 32, 2, 1, 22, 22, 23, 2, 2, 58, 31, 3, 7, 22, 15, 6, 70,
  41, 17, 2, 14, 1, 31, 16, 18, 1, 21, 16, 26, 23, 7, 0, 14, 24, 14, 15, 4,
  1, 14, 1, 4, 0, 20, 4, 1, 1, 2, 14, 24, 7, 15, 76, 47, 28, 2, 75, 6,
  10, 15, 17, 17, 39, 50, 28, 4, 13, 19, 9, 22, 3, 4, 3, 12, 35, 18, 0, 47,
  84, 39, 9, 3, 15, 33, 3, 95, 9, 46, 12, 4, 40, 12, 81, 2, 13, 22, 13, 27,
  42, 16, 3, 5, 14, 0, 2, 46, 2, 14, 9, 10, 0, 30, 44, 1, 7, 2, 30, 12,
  3, 19, 0, 11, 34, 11, 56, 13, 1, 25, 4, 12, 2, 35, 6, 154, 0, 5, 21, 66,
  20, 24, 69, 4, 43, 32, 3, 45, 31, 0, 22, 16, 11, 0, 6, 10, 8, 16, 45, 9,
  9, 16, 16, 5, 6, 22, 35, 26, 0, 5, 30, 21, 25, 46, 9, 81, 0, 18, 129, 10,
  2, 24, 19, 11, 4, 6, 4, 10, 12, 10, 11, 11, 0, 26, 7, 19, 27, 6, 42, 9,
  40, 4, 10, 37, 18, 5, 0, 1, 4, 10, 40, 16, 16, 16, 9, 8, 6, 29, 52, 1,
  1, 8, 56, 6, 4, 19, 5, 34, 9, 34, 44, 21, 1, 7, 10, 83, 32, 11, 20, 0,
  26, 10, 9, 27, 15, 2, 74, 4, 13, 32, 2, 1, 25, 20, 30, 31, 17, 0, 7, 2,
  61, 4, 18, 7, 17, 50, 5, 10, 6, 18, 7, 5, 61, 1, 17, 20, 31, 39, 4, 7,
  16, 54, 1, 0, 16, 3, 12, 23, 31, 8, 37, 1, 51, 36, 5, 0, 4, 62, 22, 7,
  95, 18, 51, 12, 6, 26, 30, 38, 3, 59, 27, 12, 2, 2, 20, 45, 28, 28, 5, 6,
  28, 31, 8, 72, 40, 7, 3, 2, 5, 3, 22, 1, 6, 7, 1, 0, 49, 3, 21, 20,
  38, 25, 8, 26, 9, 18, 3, 20, 19, 42, 24, 62, 1, 0, 6, 8, 21, 25, 18, 22,
  13, 2, 49, 7, 6, 32, 1, 48, 3, 15, 21, 41, 5, 0, 4, 13, 27, 0, 8, 9,
  3, 10, 13, 9, 6, 4, 0, 18, 8, 20, 19, 0, 9, 10, 18, 2, 2, 0, 0, 11,
  17, 7, 28, 5, 0, 52, 0, 25, 31, 23, 24, 94, 31, 14, 14, 24, 4, 21, 33, 11,
  16, 56, 1, 8, 28, 56, 16, 24, 28, 6, 2, 0, 15, 3, 35, 1, 17, 4, 14, 35,
  6, 12, 5, 3, 45, 24, 11, 24, 1, 10, 54, 16, 9, 5, 35, 5, 15, 30, 29, 11,
  7, 24, 3, 21, 22, 8, 2, 63, 13, 4, 14, 3, 22, 29, 18, 12, 13, 16, 21, 21,
  9, 2, 26, 14, 16, 33, 1, 22, 6, 5, 31, 5, 24, 17, 33, 22, 1, 3, 2, 1,
  36, 4, 13, 6, 18, 15, 27, 23, 6, 1, 28, 31, 16, 15, 10, 60, 4, 0, 12, 72,
  1, 63, 7, 12, 26, 13, 7, 17, 6, 2, 0, 54, 37, 11, 22, 1, 7, 5, 12,
]
