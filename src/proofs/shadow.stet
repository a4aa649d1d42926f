// What the proofs know of a store's tables. None of this exists at run time.
//
// No proof can know that a disk gives back what it was given. So the tables carry a shadow of what
// they should hold, which notes whether each read agreed with it, and the claims about the grammar
// hold for as long as they all did. They're proved for any shadow that a run might start from.
import /src/layout { Counter, Field }

spec data Cell { value: Int }

// A number for each record, which is 0 until it's set.
pub spec type Column { cells: SpecMap<Int, Cell> = SpecMap() }

pub spec fn Column.zeros() -> Column {
  opaque

  claim every record: Int { result.at(record) == 0 }

  Column {}
}

pub spec fn Column.at(self, record: Int) -> Int {
  opaque

  @cells.get(record)?.value else 0
}

pub spec fn Column.set(self, record: Int, value: Int) -> Column {
  opaque

  claim every other: Int {
    result.at(other) == if other == record { value } else { @at(other) }
  }

  Column { cells: @cells.with_entry(record, Cell { value }) }
}

// Changes one value to another in the records from 0 to `last`.
pub spec fn Column.replace(self, from: Int, to: Int, last: Int) -> Column {
  opaque

  require last <= u32.max_value()
  claim every record: Int {
    result.at(record) == if 0 <= record <= last and @at(record) == from { to } else { @at(record) }
  }

  if last < 0 { return self }
  rest = @replace(from, to, last - 1)
  if @at(last) == from { rest.set(last, to) } else { rest }
}

pub spec type Cells { columns: SpecMap<Field, Column> = SpecMap() }

pub spec fn Cells.zeros() -> Cells {
  opaque

  claim every field: Field { identical(result.of(field), Column.zeros()) }

  Cells {}
}

pub spec fn Cells.of(self, field: Field) -> Column {
  opaque

  @columns.get(field) else Column.zeros()
}

pub spec fn Cells.set(self, field: Field, record: Int, value: Int) -> Cells {
  opaque

  claim every other: Field {
    identical(
      result.of(other),
      if other == field { @of(field).set(record, value) } else { @of(other) },
    )
  }

  Cells { columns: @columns.with_entry(field, @of(field).set(record, value)) }
}

pub spec fn Cells.counter(self, counter: Counter) -> Int { @of(counter.field()).at(0) }

pub spec data Shadow {
  cells: Cells = Cells.zeros(),
  text: [u8] = [],           // the start of the table `name_text`
  is_faithful: Bool = true,  // whether every read so far has agreed
}

pub spec fn Shadow.unless(self, has_disagreed: Bool) -> Shadow {
  Shadow { ..self, is_faithful: @is_faithful and not has_disagreed }
}

pub spec fn Shadow.after_read(self, field: Field, record: Int, value: Int) -> Shadow {
  @unless(value != @cells.of(field).at(record))
}

pub spec fn Shadow.after_write(self, field: Field, record: Int, value: Int) -> Shadow {
  Shadow { ..self, cells: @cells.set(field, record, value) }
}

// The new text overwrites what was there, and may run on past its end.
pub spec fn Shadow.after_text(self, start: Size, text: [u8]) -> Shadow {
  if start > @text.size { return self }
  Shadow { ..self, text: @text[..start] + text + @text[min(start + text.size, @text.size)..] }
}

// Nothing but text has been written since `earlier`.
pub spec fn Shadow.wrote_only_text_since(self, earlier: Shadow) -> Bool {
  identical(@cells, earlier.cells) and (earlier.is_faithful or not @is_faithful)
}

// Nothing has been written since `earlier`.
pub spec fn Shadow.only_read_since(self, earlier: Shadow) -> Bool {
  identical(@cells, earlier.cells)
    and @text == earlier.text
    and (earlier.is_faithful or not @is_faithful)
}

// That, and this is what a field holds, if the reads have agreed.
pub spec fn Shadow.read_since(
  self,
  earlier: Shadow,
  field: Field,
  record: Int,
  value: Int,
) -> Bool {
  @only_read_since(earlier) and (value == @cells.of(field).at(record) or not @is_faithful)
}

// The one write since `earlier` was this one.
pub spec fn Shadow.wrote_since(
  self,
  earlier: Shadow,
  field: Field,
  record: Int,
  value: Int,
) -> Bool {
  @only_read_since(earlier.after_write(field, record, value))
}

// No field but these has been written since `earlier`, and nor has any text.
pub spec fn Shadow.wrote_only_since(self, earlier: Shadow, fields: [Field]) -> Bool {
  (every field: Field {
    fields.has(field) or identical(@cells.of(field), earlier.cells.of(field))
  })
    and @text == earlier.text
    and (earlier.is_faithful or not @is_faithful)
}

pub fn shadow_of_zeros() -> ProofOnly<Shadow> { proof_only(Shadow {}) }
