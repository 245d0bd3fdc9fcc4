// How wide the elements' names are in DejaVu Serif, as its regular and bold files have them. The
// font kerns none of these characters, and its ligatures are narrower than their letters.

pub const units_per_em = 2048

pub fn regular_width(name: Str) -> Int { name.char_list().sum(char => widths(char).0) }

pub fn bold_width(name: Str) -> Int { name.char_list().sum(char => widths(char).1) }

// In regular and in bold.
table widths(char: Char) -> (Int, Int) {
  'a'                             => (1221, 1327)
  'b' or 'd' or 'g' or 'p' or 'q' => (1311, 1432)
  'c' or 'ς'                      => (1147, 1247)
  'e'                             => (1212, 1303)
  'f'                             => (758, 881)
  'h' or 'n' or 'u'               => (1319, 1489)
  'i' or 'l'                      => (655, 778)
  'j'                             => (635, 741)
  'k'                             => (1241, 1419)
  'm'                             => (1942, 2167)
  'o' or 'δ' or 'θ' or 'ο'        => (1233, 1366)
  'r'                             => (979, 1079)
  's'                             => (1051, 1153)
  't'                             => (823, 946)
  'v' or 'y'                      => (1157, 1190)
  'w'                             => (1753, 1763)
  'x'                             => (1155, 1221)
  'z'                             => (1079, 1163)
  'α'                             => (1383, 1576)
  'β'                             => (1184, 1360)
  'γ'                             => (1224, 1352)
  'ε'                             => (1061, 1245)
  'ζ'                             => (1110, 1213)
  'η'                             => (1227, 1489)
  'ι'                             => (803, 991)
  'κ'                             => (1280, 1535)
  'λ'                             => (1298, 1436)
  'μ'                             => (1331, 1499)
  'ν' or 'υ'                      => (1245, 1421)
  'ξ'                             => (1128, 1213)
  'π'                             => (1346, 1499)
  'ρ'                             => (1204, 1362)
  'σ'                             => (1398, 1510)
  'τ'                             => (1133, 1378)
  'φ'                             => (1434, 1853)
  'χ'                             => (1241, 1347)
  'ψ'                             => (1606, 1928)
  'ω'                             => (1670, 1950)
  'N'                             => (1792, 1872)
  '(' or ')'                      => (799, 969)
  '₀'..='₉'                       => (821, 897)
  '⁰' or '⁴'..='⁹'                => (821, 897)
  '¹' or '²' or '³'               => (821, 897)
  else                            => panic("a name has no other characters")
}
