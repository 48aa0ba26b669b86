// Most draws of a garden have a wish that can't be bred for in time. These are the attempts, from
// garden 1 on, at which each number first gave a draw that the planner could win.
//
// They're written out so that a change to the planner can't change a garden. Never edit them.
import ./plot { last_number }

pub const attempts: [Int; last_number] = [
  80, 139, 61, 16, 35, 28, 2, 52, 77, 37, 27, 21, 46, 33, 1, 72, 8, 48, 123, 43,
  17, 0, 65, 7, 29, 52, 10, 57, 2, 191, 11, 1, 92, 4, 54, 41, 43, 22, 13, 24,
  63, 10, 18, 21, 25, 112, 105, 1, 11, 1, 8, 18, 18, 29, 22, 15, 20, 31, 10, 67,
  3, 29, 9, 72, 5, 61, 87, 83, 19, 9, 169, 15, 61, 8, 0, 43, 37, 27, 57, 32,
  35, 33, 39, 0, 120, 7, 73, 56, 3, 64, 99, 29, 27, 33, 17, 70, 26, 0, 10, 5,
  8, 58, 60, 5, 43, 0, 78, 21, 0, 4, 0, 26, 30, 99, 26, 13, 51, 7, 85, 0,
  36, 8, 9, 68, 47, 78, 42, 95, 25, 44, 8, 137, 27, 15, 131, 2, 207, 4, 7, 28,
  0, 89, 25, 6, 14, 15, 0, 7, 86, 10, 26, 172, 1, 53, 9, 13, 31, 2, 5, 19,
  12, 85, 13, 29, 18, 104, 2, 205, 5, 151, 8, 116, 31, 15, 41, 65, 67, 106, 86, 193,
  18, 1, 60, 53, 77, 72, 18, 5, 25, 80, 6, 57, 137, 39, 77, 62, 31, 9, 17, 32,
  25, 94, 0, 9, 44, 81, 22, 64, 13, 11, 1, 17, 57, 32, 23, 56, 26, 38, 55, 45,
  102, 17, 17, 86, 28, 51, 94, 47, 3, 90, 104, 44, 60, 26, 67, 18, 19, 42, 17, 16,
  23, 16, 16, 81, 19, 38, 89, 76, 62, 36, 35, 17, 33, 17, 19, 21, 18, 29, 1, 8,
  2, 120, 12, 2, 26, 19, 37, 32, 28, 20, 27, 42, 48, 13, 135, 0, 8, 56, 40, 153,
  8, 22, 45, 49, 189, 4, 38, 14, 63, 107, 6, 5, 68, 29, 11, 10, 52, 2, 74, 88,
  17, 55, 11, 156, 16, 32, 26, 37, 11, 4, 11, 18, 3, 2, 173, 81, 57, 5, 50, 19,
  16, 1, 30, 0, 33, 62, 6, 12, 22, 24, 10, 58, 32, 15, 0, 45, 70, 45, 10, 19,
  18, 20, 0, 9, 10, 7, 35, 12, 164, 0, 82, 19, 27, 54, 32, 32, 4, 24, 19, 1,
  24, 23, 6, 12, 91, 15, 160, 35, 56, 27, 9, 95, 41, 33, 5, 26, 53, 17, 52, 49,
  57, 65, 33, 63, 5, 7, 9, 28, 1, 86, 3, 14, 31, 14, 24, 24, 25, 71, 9, 20,
  9, 29, 61, 14, 118, 48, 71, 1, 25, 4, 8, 15, 14, 111, 100, 20, 124, 64, 17, 53,
  19, 66, 4, 84, 4, 33, 139, 9, 0, 24, 96, 127, 11, 25, 14, 2, 73, 5, 82, 26,
  72, 10, 35, 36, 29, 85, 4, 15, 12, 5, 198, 45, 42, 67, 5, 8, 15, 30, 16, 66,
  66, 10, 30, 6, 20, 8, 5, 23, 119, 41, 19, 6, 3, 67, 22, 11, 16, 16, 35, 48,
  62, 152, 51, 6, 41, 38, 1, 9, 15, 53, 18, 10, 7, 24, 65, 123, 34, 1, 57, 115,
  1, 61, 26, 69, 0, 9, 30, 15, 50, 57, 18, 8, 42, 152, 98, 32, 7, 4, 5, 49,
  16, 6, 3, 67, 77, 192, 40, 16, 8, 40, 6, 0, 53, 4, 77, 30, 58, 30, 0, 10,
  139, 62, 56, 123, 74, 16, 23, 4, 11, 71, 87, 48, 14, 3, 35, 0, 138, 72, 22, 17,
  96, 0, 5, 53, 1, 22, 90, 30, 2, 52, 93, 7, 74, 15, 63, 108, 34, 5, 15, 216,
  6, 57, 43, 48, 43, 14, 110, 79, 1, 1, 40, 9, 56, 19, 19, 202, 32, 33, 36, 69,
  63, 7, 75, 28, 4, 1, 28, 70, 124, 60, 69, 7, 88, 65, 0, 27, 2, 10, 0, 23,
  33, 99, 20, 5, 20, 25, 34, 8, 6, 18, 55, 26, 49, 1, 17, 30, 55, 52, 80, 57,
  41, 86, 47, 156, 4, 15, 59, 12, 113, 16, 41, 91, 55, 69, 90, 8, 65, 20, 52, 12,
  19, 72, 34, 82, 69, 23, 28, 68, 101, 105, 68, 56, 43, 94, 16, 28, 39, 15, 4, 172,
  76, 39, 16, 79, 64, 34, 132, 49, 104, 45, 111, 113, 61, 28, 131, 43, 26, 6, 25, 173,
  43, 7, 147, 90, 84, 149, 28, 45, 28, 32, 17, 38, 45, 17, 43, 17, 72, 9, 23, 31,
  54, 29, 18, 1, 78, 14, 49, 27, 5, 51, 101, 22, 29, 24, 29, 6, 29, 7, 62, 61,
  19, 27, 29, 79, 25, 77, 39, 20, 5, 21, 89, 49, 71, 120, 4, 37, 4, 88, 29, 11,
  41, 98, 14, 70, 5, 5, 19, 6, 60, 85, 9, 195, 24, 127, 197, 116, 36, 8, 18, 15,
  3, 26, 63, 16, 36, 85, 70, 4, 5, 54, 2, 15, 8, 6, 92, 31, 13, 11, 65, 283,
  31, 9, 40, 103, 62, 204, 23, 60, 0, 98, 34, 11, 56, 102, 1, 32, 34, 17, 4, 14,
  0, 24, 13, 21, 26, 44, 4, 27, 66, 68, 12, 32, 57, 35, 80, 33, 72, 69, 26, 20,
  41, 35, 12, 60, 10, 10, 120, 180, 21, 73, 10, 53, 7, 10, 21, 26, 7, 34, 16, 157,
  2, 16, 77, 8, 3, 72, 9, 20, 9, 14, 4, 28, 10, 24, 8, 14, 21, 3, 97, 55,
  20, 3, 34, 10, 29, 5, 0, 44, 61, 9, 89, 4, 126, 50, 32, 14, 20, 27, 20, 21,
  6, 144, 18, 9, 5, 5, 107, 8, 3, 63, 7, 52, 11, 0, 97, 58, 111, 3, 2, 20,
  25, 11, 48, 33, 38, 46, 9, 19, 28, 16, 25, 4, 30, 104, 9, 97, 15, 2, 19, 101,
  94, 4, 4, 99, 11, 32, 44, 24, 2, 49, 2, 10, 2, 54, 9, 1, 111, 14, 2, 92,
  24, 59, 35, 17, 43, 25, 44, 42, 10, 78, 34, 64, 72, 32, 40, 12, 80, 1, 26, 15,
  71, 85, 78, 25, 210, 0, 141, 18, 20, 67, 14, 22, 62, 0, 17, 59, 19, 21, 11,
]
