// The drawings on the shelf. Some corners are less than 3 cm apart on purpose, so that the obvious
// hop between them is refused.
import ./design { Design, draw }
import ./geometry { point }

pub table Picture | title: Str {
  heart           | "Heart"
  cocktail        | "Cocktail"
  flamingo        | "Flamingo"
  island          | "Island"
}

pub fn Picture.design(self) -> Design {
  match self {
    :heart => heart()
    :cocktail => cocktail()
    :flamingo => flamingo()
    :island => island()
  }
}

fn heart() -> Design {
  left = draw(:red, "30,46 20,36 13,27 11,19 13,13 19,10 26,11 30,17")
  right = draw(:red, "30,17 34,11 41,10 47,13 49,19 47,27 30,46")
  tail = draw(:amber, "6,43 12,40 20,36; 6,37 12,40 11,46")
  arrow = draw(:amber, "29,29 49,19 57,15; 52,12 57,15 56,21")
  shine = draw(:pink, "16,23 16,18 20,15")
  strokes = left + right + tail + arrow + shine
  Design { width: 62, height: 54, strokes, start: point(6, 43), end: point(57, 15) }
}

fn cocktail() -> Design {
  bowl = draw(:blue, "14,19 22,19 42,19 54,19 49,25 34,43 19,25 14,19")
  foot = draw(:blue, "34,43 34,58 24,63 44,63 34,58")
  drink = draw(:pink, "19,25 24,27 29,24 34,26 39,25 44,27 49,25")
  lemon = draw(:amber, "22,19 20,13 14,11 8,13 6,19 8,25 14,27 19,25; 10,21 14,19 12,15")
  pick = draw(:red, "48,7 42,19 39,25 36,31")
  olive = draw(:green, "36,31 37,35 33,37 30,34 32,30 36,31")
  bubbles = draw(:violet, "30,15 27,12 30,9 33,12 30,15; 36,8 38,4")
  strokes = bowl + foot + drink + lemon + pick + olive + bubbles
  Design { width: 62, height: 69, strokes, start: point(48, 7), end: point(44, 63) }
}

fn flamingo() -> Design {
  back = draw(:pink, "15,9 19,4 27,4 32,10 31,17 25,25 25,29 29,30 35,25 44,24 53,29 60,41")
  breast = draw(:pink, "60,41 51,40 42,45 36,45 25,41 18,33 19,24 26,15 24,12 19,14")
  beak = draw(:amber, "15,9 10,14 11,22 14,16 19,14 15,9")
  eye = draw(:blue, "21,8 24,8")
  wing = draw(:violet, "29,35 37,40 45,38 51,31; 37,34 44,32")
  legs = draw(:amber, "36,45 36,57 36,69; 42,45 50,54 36,57 30,58 29,62")
  water = draw(:blue, "16,69 21,67 26,69 31,67 36,69 41,67 46,69 51,67 56,69")
  strokes = back + breast + beak + eye + wing + legs + water
  Design { width: 68, height: 74, strokes, start: point(11, 22), end: point(56, 69) }
}

fn island() -> Design {
  sand = draw(:amber, "14,58 20,53 27,51 34,51 42,53 48,58")
  trunk = draw(:amber, "27,51 26,40 28,29 32,19 31,30 32,40 34,51; 26,40 32,40")
  left_leaves = draw(:green, "32,19 22,16 13,20 9,29 19,22 32,19 26,9 16,7")
  right_leaves = draw(:green, "32,19 43,16 52,21 55,30 45,23 32,19 38,8 48,6; 32,19 32,5")
  sea = draw(:blue, "4,58 9,60 14,58; 48,58 53,60 58,58 63,60 68,58; 16,60 24,63 31,61 38,63 46,60")
  sun = draw(:red, "57,38 62,38 66,42 66,47 62,51 57,51 53,47 53,42 57,38")
  gulls = draw(:violet, "56,10 60,9 63,12 66,9 70,10; 5,39 9,38 12,41 15,38 19,39")
  strokes = sand + trunk + left_leaves + right_leaves + sea + sun + gulls
  Design { width: 74, height: 68, strokes, start: point(4, 58), end: point(68, 58) }
}
