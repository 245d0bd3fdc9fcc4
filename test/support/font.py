"""The widths of DejaVu Serif, the only one of the page's fonts that was measured.

They come from the font's files, and are kept apart from src/font.stet so that they can check it.
"""
UNITS_PER_EM = 2048

# In regular and bold. No pair in an element's name is kerned, and the ligatures are narrower than their letters.
WIDTHS = {
    "a": (1221, 1327), "b": (1311, 1432), "c": (1147, 1247), "d": (1311, 1432), "e": (1212, 1303), "f": (758, 881),
    "g": (1311, 1432), "h": (1319, 1489), "i": (655, 778), "j": (635, 741), "k": (1241, 1419), "l": (655, 778),
    "m": (1942, 2167), "n": (1319, 1489), "o": (1233, 1366), "p": (1311, 1432), "q": (1311, 1432), "r": (979, 1079),
    "s": (1051, 1153), "t": (823, 946), "u": (1319, 1489), "v": (1157, 1190), "w": (1753, 1763), "x": (1155, 1221),
    "y": (1157, 1190), "z": (1079, 1163), "α": (1383, 1576), "β": (1184, 1360), "γ": (1224, 1352), "δ": (1233, 1366),
    "ε": (1061, 1245), "ζ": (1110, 1213), "η": (1227, 1489), "θ": (1233, 1366), "ι": (803, 991), "κ": (1280, 1535),
    "λ": (1298, 1436), "μ": (1331, 1499), "ν": (1245, 1421), "ξ": (1128, 1213), "ο": (1233, 1366), "π": (1346, 1499),
    "ρ": (1204, 1362), "ς": (1147, 1247), "σ": (1398, 1510), "τ": (1133, 1378), "υ": (1245, 1421), "φ": (1434, 1853),
    "χ": (1241, 1347), "ψ": (1606, 1928), "ω": (1670, 1950), "N": (1792, 1872), "(": (799, 969), ")": (799, 969),
    "G": (1636, 1749), "H": (1786, 1935), "/": (690, 748), "{": (1303, 1317), "}": (1303, 1317), "∘": (1004, 1062),
    **dict.fromkeys("⁰¹²³⁴⁵⁶⁷⁸⁹₀₁₂₃₄₅₆₇₈₉", (821, 897)),
}


def width_in_ems(text, is_bold=False):
    return sum(WIDTHS[character][is_bold] for character in text) / UNITS_PER_EM
