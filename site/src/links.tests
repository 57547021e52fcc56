// A link or a saved best holds only a number, so each number has to keep its apartment for good.
// If a change makes these fail, it has changed what people's links and bests refer to.
import codec
import sha256
import test_tabs { css, open_tab }
import ./generator/apartment { Apartment, Number, last_number }
import ./rules/floor { Area, columns, rows }

fn edges(area: Area) -> Text { "{area.left} {area.top} {area.right} {area.bottom}" }

// A digest of every square, the rooms, the furniture, and where and how the robot starts.
fn fingerprint(apartment: Apartment) -> Text {
  run = apartment.start_run()
  (at, (across, down)) = (run.robot.at, run.robot.heading.stride())
  parts = Area(0, 0, columns, rows).squares().map(square => "{run.floor.at(square).name}")
    + apartment.rooms.map(room => "{room.purpose.name} {edges(room.area)}")
    + apartment.furniture.map(piece => "{piece.kind.name} {piece.back.name} {edges(piece.area)}")
    + ["{at.x} {at.y} {across} {down}"]
  codec.hex(sha256.sha256(parts.join("\n"))[..6])
}

test "every number is recorded, and no two have the same apartment" {
  expect recorded.map(row => row.0) == List.filled_by(last_number, i => i + 1)
  expect Set.of(recorded.map(row => row.1)).size == last_number
}

test "each number gives the apartment that it always has" {
  (number, digest, squares) = recorded[each(0..last_number)]
  apartment = Apartment(Number(number))
  expect fingerprint(apartment) == digest
  expect apartment.start_run().cleaning.target.size == squares
}

// The test above runs as native code, and the page's generator runs as JavaScript.
test "each link opens its apartment on the page" with test_tabs {
  set_time_limit(300s)
  tab = open_tab("/")
  for (number, _, squares) in recorded {
    tab.visit("/?apartment={number}")
    expect tab.is_visible("Apartment {number}")
    expect tab.texts(css(".total p span")) == ["0 of {squares.with_commas()} squares"]
  }
}

// Each apartment's number, its fingerprint, and how many squares are in its target.
const recorded: List<(Int, Text, Int)> = [
  (1, "781ea180e4a0", 1137), (2, "150853d41cdf", 1099), (3, "93020a42f583", 1123),
  (4, "1ef29e47a4fc", 1109), (5, "57b648ab2415", 1104), (6, "2cafa9808eb7", 1095),
  (7, "af442a074e78", 1102), (8, "fad918be3ad9", 1105), (9, "27b0f8a43cb8", 1086),
  (10, "7e1b12bbd601", 1114), (11, "c1f00907fabf", 1108), (12, "271f50073ac2", 1067),
  (13, "b0f0bf736f8b", 1085), (14, "d4ef2d4ae87e", 1079), (15, "598f6633cd32", 1075),
  (16, "a47dc61b2fbc", 1077), (17, "9cc087e34d05", 1090), (18, "063b26f58325", 1065),
  (19, "8ba71720bec8", 1064), (20, "9fcb6627cddf", 1058), (21, "c5d31a3f24fd", 1070),
  (22, "4b256ef95f0b", 1051), (23, "25ba5605cfde", 1099), (24, "a7e2828a73b5", 1089),
  (25, "a3339da76fae", 1086), (26, "02bd63988262", 1076), (27, "99846f5e4295", 1094),
  (28, "4b83a9bd8273", 1077), (29, "058273d8b153", 1069), (30, "ace01bb25928", 1082),
  (31, "cce1a8fb7180", 1110), (32, "2699574dcb34", 1074), (33, "b6881084f6a2", 1083),
  (34, "9b47c4c3a974", 1094), (35, "b7ee4a571a20", 1066), (36, "41f163b77c57", 1077),
  (37, "9f9e2488fc45", 1100), (38, "8637a8bcae48", 1089), (39, "fcb003af39a6", 1063),
  (40, "f8eba2603180", 1072), (41, "cfe36f22eb80", 1092), (42, "477eec9acefd", 1068),
  (43, "0056062b38f1", 1076), (44, "d71927421ffa", 1116), (45, "583c39d75edc", 1062),
  (46, "5c925bafc089", 1084), (47, "29f51fd5a395", 1086), (48, "1d3c8d19ab6b", 1089),
  (49, "eebe15fee4a1", 1064), (50, "220e3fd268c0", 1102), (51, "dd3265e6caa6", 1080),
  (52, "8fc58681b727", 1090), (53, "4a8b79751540", 1080), (54, "d83cc2f40c4a", 1057),
  (55, "d86ac5926d88", 1097), (56, "3c88a5487a78", 1098), (57, "2e6952548484", 1116),
  (58, "0b29a54992ae", 1100), (59, "b002f25cad8b", 1087), (60, "4180e1f947bf", 1083),
  (61, "4efdbbb8946c", 1078), (62, "06aebd0d8caa", 1065), (63, "38f7600aeea9", 1090),
  (64, "58a9ba854077", 1083), (65, "c65313f0b4d7", 1087), (66, "13fad9c0a0a5", 1087),
  (67, "7a1c727d80e6", 1080), (68, "8e3eae9fbddd", 1097), (69, "2e4453431f91", 1085),
  (70, "0391f3ed12f4", 1069), (71, "198fdc214aa4", 1109), (72, "64f55ec1471e", 1069),
  (73, "fa0abe00fbd2", 1076), (74, "63514d687dfe", 1092), (75, "b6d4ca745454", 1078),
  (76, "24c278d89354", 1081), (77, "dff39537ccb6", 1083), (78, "ed786a14641d", 1114),
  (79, "99eb94e8d87b", 1069), (80, "da46cbc16212", 1088), (81, "c38a82045e4c", 1096),
  (82, "3a7f2d75559a", 1077), (83, "9f33ec66984d", 1047), (84, "2e24d61a7fab", 1064),
  (85, "144ebb3e5c99", 1091), (86, "ee978bb12654", 1073), (87, "0e54c494f1ff", 1074),
  (88, "5fa824bcd7ff", 1104), (89, "ae5bea95e02a", 1075), (90, "2d4a01ec9586", 1088),
  (91, "d1d0b7497ca8", 1088), (92, "aa0bfbae5741", 1061), (93, "c931b0c602c0", 1096),
  (94, "16d35ba007fd", 1085), (95, "796df1c9dc53", 1059), (96, "3fb1aee09c87", 1083),
  (97, "9effa1d09677", 1083), (98, "1b33d25b9a23", 1077), (99, "98cda7b05ca5", 1091),
]
