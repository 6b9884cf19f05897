// Which bytes of a line a CSV reader would take to be inside quotes.

// Where a CSV reader stands.
pub spec type Quoting = field_start | plain | quoted | after_quote

pub spec fn quoting_after(bytes: [u8]) -> Quoting {
  last = bytes.last() else return :field_start
  match (quoting_after(bytes[..bytes.size - 1]), last) {
    (:quoted, '"') => :after_quote
    (:quoted, _) | (:field_start | :after_quote, '"') => :quoted
    (_, ',') => :field_start
    else => :plain
  }
}

// Follows the quotes a byte at a time, from the start of a field.
pub type QuoteScan { pub readonly is_open: Bool, may_open: Bool }

pub spec fn stands_at(scan: QuoteScan, quoting: Quoting) -> Bool {
  scan.is_open == (quoting is :quoted)
    and (scan.is_open or scan.may_open == (quoting is not :plain))
}

pub fn QuoteScan.new() -> QuoteScan { QuoteScan { is_open: false, may_open: true } }

// A quote opens at the start of a field, or straight after it closed, which makes an escaped "".
pub fn QuoteScan.add(edit self, byte: u8) {
  is_toggle = byte == '"' and (@is_open or @may_open)
  if is_toggle { @is_open = not @is_open }
  @may_open = is_toggle or byte == ','
}
