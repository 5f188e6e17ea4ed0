// SIGPROC filterbank files: a header of named values, and then one spectrum after another.
import cursor
import ./recording { Axes, ChannelCount, Encoding, Recording, SampleSeconds }

pub type Problem =
  | not_filterbank
  | header_cut_short
  | data_cut_short
  | unknown_field(Text)
  | missing_field(Text)
  | unsupported_value(field: Text)
  | invalid_band
  | wrong_length(declared: Int, found: Int)

pub Problem is Shown {
  fn text(self) -> LogLine {
    match self {
      :not_filterbank => "the input isn't a SIGPROC filterbank file"
      :header_cut_short => "the input ends inside its header"
      :data_cut_short => "the input ends inside a spectrum, or has none"
      :unknown_field(name) => "the header has an unknown field, {name}"
      :missing_field(name) => "the header has no {name}"
      :unsupported_value(name) => "the header has an unsupported value for {name}"
      :invalid_band => "the header's fch1 and foff don't give a band of radio frequencies"
      :wrong_length(declared, found) => "the header declares {declared} spectra, but {found} follow"
    }
  }
}

type FieldKind = integer | float | byte | string

// A value doesn't carry its size, so nothing after an unknown field can be read.
table kind_of(field: Str) -> FieldKind? {
  "nchans" or "nbits" or "nifs" or "nsamples" or "data_type" => :integer
  "telescope_id" or "machine_id" or "nbeams" or "ibeam" => :integer
  "barycentric" or "pulsarcentric" => :integer
  "fch1" or "foff" or "tsamp" or "tstart" or "refdm" or "period" => :float
  "src_raj" or "src_dej" or "az_start" or "za_start" => :float
  "signed"                         => :byte
  "source_name" or "rawdatafile"   => :string
  else                             => none
}

data Header { integers: Map<Text, Int> = Map(), floats: Map<Text, F64> = Map() }

fn Header.integer(self, name: Str) -> Int {
  @integers.get(name) else fail Problem.missing_field(name)
}

fn Header.float(self, name: Str) -> F64 { @floats.get(name) else fail Problem.missing_field(name) }

fn Header.axes(self) -> Axes {
  claim if succeeds {
    @integers.get("nchans") == result.channel_count
      and @floats.get("tsamp") == result.sample_seconds
      and @floats.get("fch1") == result.first_mhz
      and @floats.get("foff") == result.step_mhz
  }

  channel_count = ChannelCount.of(@integer("nchans")) else fail Problem.unsupported_value("nchans")
  sample_seconds = SampleSeconds.of(@float("tsamp")) else fail Problem.unsupported_value("tsamp")
  (first_mhz, step_mhz) = (@float("fch1"), @float("foff"))
  if not recording.is_valid_band(channel_count, first_mhz, step_mhz) { fail Problem.invalid_band }
  Axes { channel_count, first_mhz, step_mhz, sample_seconds }
}

fn Header.encoding(self) -> Encoding {
  claim if succeeds {
    @integers.get("nbits") == result.bits
      and (@integers.get("nifs") else 1) == 1
      and (@integers.get("data_type") else 1) == 1
      and (@integers.get("signed") else 0) == 0
  }

  // Any other value means that the samples aren't one plain grid of power.
  for (name, supported) in [("nifs", 1), ("data_type", 1), ("signed", 0)] {
    if @integers.get(name) is some(value) and value != supported {
      fail Problem.unsupported_value(name)
    }
  }

  bits = @integer("nbits")
  Encoding.all.first_where(encoding => encoding.bits == bits)
    else fail Problem.unsupported_value("nbits")
}

fn read_string(edit input: cursor.Cursor) -> Text {
  size = Int(input.le32())
  input.bytes(size).utf8_lossy()
}

// A damaged size can make a name of the whole file, so a message shows only this much of one.
const shown_name_bytes = 40

fn read_fields(edit input: cursor.Cursor) -> Header {
  var header = Header {}
  loop {
    name = read_string(edit input)
    if name == "HEADER_END" { return header }
    kind = kind_of(name) else fail Problem.unknown_field(name.first_bytes(shown_name_bytes))
    match kind {
      :integer => header.integers[name] = Int(input.le32())
      :byte => header.integers[name] = Int(input.u8())
      :float => header.floats[name] = F64.from_bits(input.le64())
      :string => _ = read_string(edit input)
    }
  }
}

// A writer that doesn't know how many spectra there are leaves `nsamples` out, or writes this.
const unknown_length = 0

pub fn decode(file: [u8]) -> Recording {
  // A file is accepted only if it ends with whole spectra, and as many as its header declares.
  claim if succeeds {
    result.length() > 0
      and 8 * result.spectra.size
        == result.length() * (result.axes.channel_count * result.encoding.bits)
      and file.ends_with(result.spectra)
  }

  claim if succeeds {
    last read_fields returned fields
      and fields.integers.get("nchans") == result.axes.channel_count
      and fields.floats.get("fch1") == result.axes.first_mhz
      and fields.floats.get("foff") == result.axes.step_mhz
      and fields.floats.get("tsamp") == result.axes.sample_seconds
      and fields.integers.get("nbits") == result.encoding.bits
      and if fields.integers.get("nsamples") is some(count) {
        count == unknown_length or count == result.length()
      }
  }

  var input = cursor.new(file.strip_prefix(string("HEADER_START")) else fail Problem.not_filterbank)
  header = read_fields(edit input) catch cursor.Error(_) { fail Problem.header_cut_short }
  (axes, encoding) = (header.axes(), header.encoding())
  spectra = file[file.size - input.remaining()..]
  if spectra.is_empty() or spectra.size * 8 % (axes.channel_count * encoding.bits) != 0 {
    fail Problem.data_cut_short
  }

  decoded = Recording { axes, encoding, spectra }
  if header.integers.get("nsamples") is some(declared) and declared != unknown_length {
    if declared != decoded.length() { fail Problem.wrong_length(declared, decoded.length()) }
  }

  decoded
}

fn string(text: Str) -> List<u8> { concat([u32(text.size).le_bytes(), text]) }
fn integer_field(name: Str, value: u32) -> List<u8> { concat([string(name), value.le_bytes()]) }

fn float_field(name: Str, value: F64) -> List<u8> {
  concat([string(name), value.bits().le_bytes()])
}

pub fn encode_header(axes: Axes, encoding: Encoding, length: Size = unknown_length) -> List<u8> {
  // The length lets a reader notice a pipe that ended early, but its field has only 32 bits.
  declared_length = u32.of(length) else unknown_length
  concat([
    string("HEADER_START"),
    integer_field("data_type", 1),
    integer_field("nifs", 1),
    integer_field("nbits", u32(encoding.bits)),
    integer_field("nchans", u32(axes.channel_count)),
    integer_field("nsamples", declared_length),
    float_field("fch1", axes.first_mhz),
    float_field("foff", axes.step_mhz),
    float_field("tsamp", axes.sample_seconds),
    string("HEADER_END"),
  ])
}
