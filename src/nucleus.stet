// The nuclei that the probe can be tuned to. Each has one spelling, so that two experiments on the
// same nucleus can't be given a retuning by a difference in typing.

pub type Nucleus = Text where is_known(it), "must be a nucleus such as 1H or 13C"

// An element's usual isotope comes before its others.
const isotopes = """
  1H 2H 3H 3He 7Li 6Li 9Be 11B 10B 13C 15N 14N 17O 19F 21Ne 23Na 25Mg 27Al 29Si 31P 33S 35Cl 37Cl
  39K 40K 41K 43Ca 45Sc 49Ti 47Ti 51V 50V 53Cr 55Mn 57Fe 59Co 61Ni 63Cu 65Cu 67Zn 71Ga 69Ga 73Ge
  75As 77Se 81Br 79Br 83Kr 87Rb 85Rb 87Sr 89Y 91Zr 93Nb 95Mo 97Mo 99Tc 99Ru 101Ru 103Rh 105Pd 109Ag
  107Ag 113Cd 111Cd 115In 113In 119Sn 117Sn 115Sn 121Sb 123Sb 125Te 123Te 127I 129Xe 131Xe 133Cs
  137Ba 135Ba 139La 138La 141Pr 143Nd 145Nd 147Sm 149Sm 151Eu 153Eu 157Gd 155Gd 159Tb 163Dy 161Dy
  165Ho 167Er 169Tm 171Yb 173Yb 175Lu 176Lu 177Hf 179Hf 181Ta 183W 187Re 185Re 187Os 189Os 193Ir
  191Ir 195Pt 197Au 199Hg 201Hg 205Tl 203Tl 207Pb 209Bi 235U
  """

const digits = ascii_set("0123456789")

fn is_known(text: Str) -> Bool { isotopes.words().has(text) }

expect Nucleus.of("13C") is not none and Nucleus.of("12C") is none and Nucleus.of("") is none

// Reads "13C", "c13" or "C-13". An element alone, such as "C", is its usual isotope.
pub fn parse(text: Str) -> Nucleus? {
  typed = text.lower_ascii()
  for isotope in isotopes.words() {
    mass = isotope[..isotope.skip(0, digits)]
    symbol = isotope[mass.size..].lower_ascii()
    spellings: List<Text> = ["{mass}{symbol}", "{symbol}{mass}", "{symbol}-{mass}", symbol]
    if spellings.has(typed) { return Nucleus.of(isotope) }
  }

  none
}

test "a nucleus has one spelling, however it's typed" {
  expect parse(each("13C", "13c", "C13", "c-13", "C")) == "13C"
  expect parse("n") == "15N" and parse("14n") == "14N" and parse("SN") == "119Sn"
  expect parse(each("", "13", "31C", "1H13C")) is none
}
