// What a trim looks like, so that people can tell one from another at a glance.

pub table TrimKind | label: Str {
  feathers         | "Feathers"
  stones           | "Stones"
  sequins          | "Sequins"
  braid            | "Braid"
  other            | "Other"
}

pub type Color =
  | gold
  | silver
  | white
  | pink
  | red
  | orange
  | green
  | turquoise
  | blue
  | purple
  | black
