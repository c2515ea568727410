// Holds any number of samples in little memory, and reads a file of them on several cores.
import leb128
import parallel
import ./numbering { hash }
import ./samples { Sample }

// A sample's record has its inputs, each in as few bytes as it needs, and then its name.
pub type Roster { input_count: Size, records: List<u8> = [], ends: List<Size> = [] }

Roster is Equal

pub fn Roster.of(people: [Sample], input_count: Size) -> Roster {
  var roster = Roster { input_count }
  for sample in people { roster.add(sample.name, sample.inputs) }
  roster
}

inline fn Roster.add(edit self, name: [u8], inputs: [Int]) {
  require inputs.size == @input_count

  for input in inputs { leb128.put_zigzag(edit @records, input) }
  @records.extend(name)
  @ends.push(@records.size)
}

pub fn Roster.count(self) -> Size { @ends.size }

// Sets the inputs to a sample's, and returns its name.
pub fn Roster.read(self, index: Size, edit inputs: List<Int>) -> Str {
  from self

  record = @records[if index == 0 { 0 } else { @ends[index - 1] }..@ends[index]]
  inputs.clear()
  var at = 0
  for _ in 0..@input_count {
    inputs.push(leb128.from_zigzag(leb128.read(record, edit at) else panic("a record has inputs")))
  }

  record[at..].utf8() else panic("a name is text")
}

// Has just the samples at these positions.
pub fn Roster.select(self, indexes: [Size]) -> Roster {
  var chosen = Roster { input_count: @input_count }, inputs = List<Int>()
  for index in indexes {
    name = @read(index, edit inputs)
    chosen.add(name, inputs)
  }

  chosen
}

// Gives what samples.parse does. That's also what says what's wrong with a file, if anything is.
pub fn parse(text: Str, input_names: [Text]) -> Roster {
  try_parse(text, input_names, piece_bytes: 1 << 17)
    else Roster.of(samples.parse(text, input_names), input_names.size)
}

// Some whole lines of a file, and a hash of each one's name.
type Piece { roster: Roster, hashes: List<u64> }

// Returns none if the file may have a mistake.
fn try_parse(text: Str, input_names: [Text], piece_bytes: Size) -> Roster? {
  var rest = text.trim_prefix("\u{feff}").bytes, texts = List<[u8]>()
  while not rest.is_empty() {
    least = min(piece_bytes, rest.size)
    size = min(least + rest[least..].find_or_end('\n') + 1, rest.size)
    texts.push(rest[..size])
    rest = rest[size..]
  }

  var roster = Roster { input_count: input_names.size }, hashes = List<u64>()
  for each in take parallel.map(texts, piece => parse_piece(piece, input_names)) {
    piece = try each
    for end in piece.roster.ends { roster.ends.push(roster.records.size + end) }
    roster.records.extend(piece.roster.records)
    hashes.extend(piece.hashes)
  }

  if hashes.is_empty() or has_repeat(hashes) { none } else { roster }
}

fn has_repeat(hashes: [u64]) -> Bool {
  var table = List.filled(1 << (hashes.size + hashes.size / 2).bit_width(), u64(0))
  for each in hashes {
    // The lowest bit is set, since 0 marks an empty entry.
    var at = Int(each >> 16) & (table.size - 1)
    while table[at] != 0 {
      if table[at] == each | 1 { return true }
      at = (at + 1) & (table.size - 1)
    }

    table[at] = each | 1
  }

  false
}

fn parse_piece(text: [u8], input_names: [Text]) -> Piece? {
  var piece = Piece { roster: Roster { input_count: input_names.size }, hashes: [] }
  var reader = Reader.new(input_names)
  for line in text.split('\n') {
    start = skip_blanks(line, 0)
    if is_at_end(line, start) { continue }
    end = line.skip(start, name_bytes)
    if end == start or line[start].is_digit() or not reader.read_inputs(line, end) { return none }
    piece.roster.add(line[start..end], reader.inputs)
    piece.hashes.push(hash_of(line[start..end]))
  }

  piece
}

const name_bytes = ascii_set_where(c => c.is_letter() or c.is_digit() or c == '_')

// Files usually give the inputs in the same order on each line, so it expects the last line's.
type Reader { names: [Text], positions: Map<Text, Size>, order: List<Size>, inputs: List<Int> }

fn Reader.new(names: [Text]) -> Reader {
  order: List<Size> = List.filled_by(names.size, position => position)
  positions = Map.of(order, position => (names[position], position))
  Reader { names, positions, order, inputs: List.filled(names.size, 0) }
}

// Reads the rest of a line, and says whether it gives each input once.
inline fn Reader.read_inputs(edit self, line: [u8], from: Size) -> Bool {
  var at = from
  for k in 0..@order.size {
    start = skip_blanks(line, at)
    if start == at { return false }
    if not assigns(line[start..], @names[@order[k]]) and not @expect_next(line[start..], k) {
      return false
    }

    at = start + @names[@order[k]].size + 1
    @inputs[@order[k]] = read_number(line, edit at) else return false
  }

  is_at_end(line, skip_blanks(line, at))
}

// Moves the input that the text assigns to place k, unless it's unknown or has been given already.
fn Reader.expect_next(edit self, text: [u8], k: Size) -> Bool {
  (name, some(_)) = text.cut('=') else return false
  position = @positions.get(name.utf8() else return false) else return false
  @order.swap(k, k + (@order[k..].find(position) else return false))
  true
}

inline fn assigns(text: [u8], name: [u8]) -> Bool {
  text.size > name.size and text[name.size] == '=' and text.starts_with(name)
}

// Up to this many digits can't overflow.
const safe_digits = 18

inline fn read_number(line: [u8], edit at: Size) -> Int? {
  start = at
  var number = 0
  while at < min(line.size, start + safe_digits) and line[at].is_digit() {
    number = 10 * number + Int(line[at] - '0')
    at += 1
  }

  if at > start and is_word_over(line, at) { return number }
  while not is_word_over(line, at) { at += 1 }
  line[start..at].to_int()
}

inline fn is_word_over(line: [u8], at: Size) -> Bool { is_at_end(line, at) or line[at].is_space() }

inline fn is_at_end(line: [u8], at: Size) -> Bool { at == line.size or line[at] == '#' }

inline fn skip_blanks(line: [u8], from: Size) -> Size {
  var at = from
  while at < line.size and line[at].is_space() { at += 1 }
  at
}

fn hash_of(name: [u8]) -> u64 {
  var sum = u64(name.size)
  for at in 0..name.size by 8 { sum = hash(hash(sum) ^ name[at..].load_le64_padded()) }
  sum
}
