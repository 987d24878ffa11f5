{
  "facing": 180,
  "windows": {
    "1-east": {
      "left": 1000, "width": 2400, "floor": 0, "sill": 900, "height": 1900, "room_depth": 6000,
      "desks": [{"left": 1000, "width": 2400, "distance": 1000, "depth": 800, "height": 750}]
    },
    "1-middle": {
      "left": 7000, "width": 2400, "floor": 0, "sill": 900, "height": 1900, "room_depth": 6000,
      "desks": [{"left": 7000, "width": 2400, "distance": 1000, "depth": 800, "height": 750}]
    },
    "1-west": {
      "left": 13000, "width": 2400, "floor": 0, "sill": 900, "height": 1900, "room_depth": 6000,
      "desks": [{"left": 13000, "width": 2400, "distance": 1000, "depth": 800, "height": 750}]
    },
    "2-east": {
      "left": 1000, "width": 2400, "floor": 3600, "sill": 900, "height": 1900, "room_depth": 6000,
      "desks": [{"left": 1000, "width": 2400, "distance": 1000, "depth": 800, "height": 750}]
    },
    "2-middle": {
      "left": 7000, "width": 2400, "floor": 3600, "sill": 900, "height": 1900, "room_depth": 6000,
      "desks": [{"left": 7000, "width": 2400, "distance": 1000, "depth": 800, "height": 750}]
    },
    "2-west": {
      "left": 13000, "width": 2400, "floor": 3600, "sill": 900, "height": 1900, "room_depth": 6000,
      "desks": [{"left": 13000, "width": 2400, "distance": 1000, "depth": 800, "height": 750}]
    },
    "3-east": {
      "left": 1000, "width": 2400, "floor": 7200, "sill": 900, "height": 1900, "room_depth": 6000,
      "desks": [{"left": 1000, "width": 2400, "distance": 1000, "depth": 800, "height": 750}]
    },
    "3-middle": {
      "left": 7000, "width": 2400, "floor": 7200, "sill": 900, "height": 1900, "room_depth": 6000,
      "desks": [{"left": 7000, "width": 2400, "distance": 1000, "depth": 800, "height": 750}]
    },
    "3-west": {
      "left": 13000, "width": 2400, "floor": 7200, "sill": 900, "height": 1900, "room_depth": 6000,
      "desks": [{"left": 13000, "width": 2400, "distance": 1000, "depth": 800, "height": 750}]
    }
  },
  "buildings": [
    {"left": -14000, "width": 12000, "distance": 12000, "depth": 10000, "height": 24000},
    {"left": 8000, "width": 22000, "distance": 14000, "depth": 12000, "height": 14000}
  ],
  "sun": {
    "01-01": {
      "08:00": {"azimuth": 130, "elevation": 3},
      "09:00": {"azimuth": 143, "elevation": 9},
      "10:00": {"azimuth": 156, "elevation": 14},
      "11:00": {"azimuth": 171, "elevation": 17},
      "12:00": {"azimuth": 185, "elevation": 17},
      "13:00": {"azimuth": 200, "elevation": 15},
      "14:00": {"azimuth": 213, "elevation": 11},
      "15:00": {"azimuth": 226, "elevation": 5},
      "16:00": {"azimuth": 238, "elevation": -2}
    },
    "02-01": {
      "07:00": {"azimuth": 113, "elevation": 1},
      "08:00": {"azimuth": 125, "elevation": 9},
      "09:00": {"azimuth": 138, "elevation": 16},
      "10:00": {"azimuth": 153, "elevation": 22},
      "11:00": {"azimuth": 168, "elevation": 25},
      "12:00": {"azimuth": 184, "elevation": 25},
      "13:00": {"azimuth": 200, "elevation": 23},
      "14:00": {"azimuth": 215, "elevation": 19},
      "15:00": {"azimuth": 229, "elevation": 13},
      "16:00": {"azimuth": 241, "elevation": 5},
      "17:00": {"azimuth": 253, "elevation": -4}
    },
    "03-01": {
      "06:00": {"azimuth": 96, "elevation": 1},
      "07:00": {"azimuth": 108, "elevation": 10},
      "08:00": {"azimuth": 120, "elevation": 19},
      "09:00": {"azimuth": 134, "elevation": 26},
      "10:00": {"azimuth": 150, "elevation": 32},
      "11:00": {"azimuth": 168, "elevation": 35},
      "12:00": {"azimuth": 186, "elevation": 36},
      "13:00": {"azimuth": 204, "elevation": 33},
      "14:00": {"azimuth": 221, "elevation": 28},
      "15:00": {"azimuth": 235, "elevation": 21},
      "16:00": {"azimuth": 249, "elevation": 13},
      "17:00": {"azimuth": 261, "elevation": 4},
      "18:00": {"azimuth": 272, "elevation": -5}
    },
    "04-01": {
      "05:00": {"azimuth": 78, "elevation": 3},
      "06:00": {"azimuth": 90, "elevation": 12},
      "07:00": {"azimuth": 102, "elevation": 21},
      "08:00": {"azimuth": 115, "elevation": 30},
      "09:00": {"azimuth": 130, "elevation": 38},
      "10:00": {"azimuth": 148, "elevation": 44},
      "11:00": {"azimuth": 169, "elevation": 48},
      "12:00": {"azimuth": 191, "elevation": 48},
      "13:00": {"azimuth": 212, "elevation": 44},
      "14:00": {"azimuth": 230, "elevation": 38},
      "15:00": {"azimuth": 245, "elevation": 30},
      "16:00": {"azimuth": 258, "elevation": 22},
      "17:00": {"azimuth": 270, "elevation": 12},
      "18:00": {"azimuth": 282, "elevation": 3},
      "19:00": {"azimuth": 294, "elevation": -6}
    },
    "05-01": {
      "04:00": {"azimuth": 62, "elevation": 2},
      "05:00": {"azimuth": 73, "elevation": 11},
      "06:00": {"azimuth": 84, "elevation": 20},
      "07:00": {"azimuth": 96, "elevation": 29},
      "08:00": {"azimuth": 109, "elevation": 38},
      "09:00": {"azimuth": 125, "elevation": 46},
      "10:00": {"azimuth": 145, "elevation": 53},
      "11:00": {"azimuth": 169, "elevation": 57},
      "12:00": {"azimuth": 195, "elevation": 57},
      "13:00": {"azimuth": 218, "elevation": 52},
      "14:00": {"azimuth": 237, "elevation": 45},
      "15:00": {"azimuth": 252, "elevation": 37},
      "16:00": {"azimuth": 265, "elevation": 28},
      "17:00": {"azimuth": 277, "elevation": 19},
      "18:00": {"azimuth": 288, "elevation": 9},
      "19:00": {"azimuth": 300, "elevation": 1},
      "20:00": {"azimuth": 312, "elevation": -7}
    },
    "06-01": {
      "04:00": {"azimuth": 59, "elevation": 5},
      "05:00": {"azimuth": 70, "elevation": 13},
      "06:00": {"azimuth": 81, "elevation": 22},
      "07:00": {"azimuth": 92, "elevation": 32},
      "08:00": {"azimuth": 105, "elevation": 41},
      "09:00": {"azimuth": 120, "elevation": 50},
      "10:00": {"azimuth": 140, "elevation": 57},
      "11:00": {"azimuth": 166, "elevation": 61},
      "12:00": {"azimuth": 194, "elevation": 61},
      "13:00": {"azimuth": 220, "elevation": 57},
      "14:00": {"azimuth": 240, "elevation": 50},
      "15:00": {"azimuth": 255, "elevation": 41},
      "16:00": {"azimuth": 268, "elevation": 32},
      "17:00": {"azimuth": 279, "elevation": 22},
      "18:00": {"azimuth": 290, "elevation": 13},
      "19:00": {"azimuth": 301, "elevation": 5},
      "20:00": {"azimuth": 313, "elevation": -2}
    },
    "07-01": {
      "04:00": {"azimuth": 58, "elevation": 3},
      "05:00": {"azimuth": 70, "elevation": 11},
      "06:00": {"azimuth": 81, "elevation": 20},
      "07:00": {"azimuth": 92, "elevation": 30},
      "08:00": {"azimuth": 105, "elevation": 39},
      "09:00": {"azimuth": 120, "elevation": 48},
      "10:00": {"azimuth": 139, "elevation": 55},
      "11:00": {"azimuth": 164, "elevation": 59},
      "12:00": {"azimuth": 191, "elevation": 60},
      "13:00": {"azimuth": 217, "elevation": 56},
      "14:00": {"azimuth": 237, "elevation": 49},
      "15:00": {"azimuth": 252, "elevation": 41},
      "16:00": {"azimuth": 266, "elevation": 32},
      "17:00": {"azimuth": 277, "elevation": 22},
      "18:00": {"azimuth": 288, "elevation": 13},
      "19:00": {"azimuth": 299, "elevation": 5},
      "20:00": {"azimuth": 311, "elevation": -3}
    },
    "08-01": {
      "05:00": {"azimuth": 74, "elevation": 6},
      "06:00": {"azimuth": 86, "elevation": 15},
      "07:00": {"azimuth": 98, "elevation": 24},
      "08:00": {"azimuth": 111, "elevation": 34},
      "09:00": {"azimuth": 126, "elevation": 42},
      "10:00": {"azimuth": 144, "elevation": 48},
      "11:00": {"azimuth": 166, "elevation": 52},
      "12:00": {"azimuth": 190, "elevation": 53},
      "13:00": {"azimuth": 213, "elevation": 49},
      "14:00": {"azimuth": 232, "elevation": 43},
      "15:00": {"azimuth": 247, "elevation": 35},
      "16:00": {"azimuth": 260, "elevation": 26},
      "17:00": {"azimuth": 272, "elevation": 17},
      "18:00": {"azimuth": 284, "elevation": 7},
      "19:00": {"azimuth": 296, "elevation": -1}
    },
    "09-01": {
      "06:00": {"azimuth": 95, "elevation": 8},
      "07:00": {"azimuth": 107, "elevation": 17},
      "08:00": {"azimuth": 120, "elevation": 26},
      "09:00": {"azimuth": 135, "elevation": 33},
      "10:00": {"azimuth": 152, "elevation": 39},
      "11:00": {"azimuth": 172, "elevation": 42},
      "12:00": {"azimuth": 192, "elevation": 41},
      "13:00": {"azimuth": 211, "elevation": 38},
      "14:00": {"azimuth": 227, "elevation": 32},
      "15:00": {"azimuth": 242, "elevation": 25},
      "16:00": {"azimuth": 255, "elevation": 16},
      "17:00": {"azimuth": 267, "elevation": 7},
      "18:00": {"azimuth": 279, "elevation": -3}
    },
    "10-01": {
      "07:00": {"azimuth": 116, "elevation": 9},
      "08:00": {"azimuth": 129, "elevation": 17},
      "09:00": {"azimuth": 143, "elevation": 23},
      "10:00": {"azimuth": 159, "elevation": 28},
      "11:00": {"azimuth": 176, "elevation": 30},
      "12:00": {"azimuth": 193, "elevation": 29},
      "13:00": {"azimuth": 209, "elevation": 26},
      "14:00": {"azimuth": 224, "elevation": 20},
      "15:00": {"azimuth": 238, "elevation": 13},
      "16:00": {"azimuth": 250, "elevation": 5},
      "17:00": {"azimuth": 262, "elevation": -4}
    },
    "11-01": {
      "07:00": {"azimuth": 122, "elevation": 1},
      "08:00": {"azimuth": 134, "elevation": 8},
      "09:00": {"azimuth": 147, "elevation": 14},
      "10:00": {"azimuth": 161, "elevation": 18},
      "11:00": {"azimuth": 176, "elevation": 20},
      "12:00": {"azimuth": 191, "elevation": 19},
      "13:00": {"azimuth": 206, "elevation": 16},
      "14:00": {"azimuth": 220, "elevation": 11},
      "15:00": {"azimuth": 232, "elevation": 5},
      "16:00": {"azimuth": 244, "elevation": -3}
    },
    "12-01": {
      "08:00": {"azimuth": 134, "elevation": 3},
      "09:00": {"azimuth": 147, "elevation": 9},
      "10:00": {"azimuth": 160, "elevation": 13},
      "11:00": {"azimuth": 174, "elevation": 15},
      "12:00": {"azimuth": 188, "elevation": 15},
      "13:00": {"azimuth": 202, "elevation": 13},
      "14:00": {"azimuth": 216, "elevation": 8},
      "15:00": {"azimuth": 228, "elevation": 2},
      "16:00": {"azimuth": 240, "elevation": -6}
    }
  }
}
