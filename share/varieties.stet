// The olives that are most grown in Tunisia.
pub table Variety | label: Str {
  chemlali        | "Chemlali"
  chetoui         | "Chetoui"
  oueslati        | "Oueslati"
  zalmati         | "Zalmati"
  zarrazi         | "Zarrazi"
  sayali          | "Sayali"
  blend           | "Blend"
  other           | "Other variety"
}
