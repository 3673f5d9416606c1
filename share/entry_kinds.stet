// What a line of the ledger can record. The designer records the first two, and leaders the rest.
pub table EntryKind | label: Str {
  delivery          | "Delivered"
  write_off         | "Written off"
  draw              | "Drawn"
  hand_back         | "Handed back"
  finish            | "Finished"
}
