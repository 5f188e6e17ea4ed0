const two_channels = Axes {
  channel_count: 2,
  first_mhz: 1500.0,
  step_mhz: -1.0,
  sample_seconds: 0.001,
}

// Returns a file of three spectra, whose header ends with these fields.
fn file_with(fields: [u8]) -> List<u8> {
  end = string("HEADER_END")
  concat([encode_header(two_channels, :unsigned8).replace(end, concat([fields, end])), "abcdef"])
}

test "a file reads back" {
  encoding = each(Encoding.all)
  file = concat([encode_header(two_channels, encoding), "abcdefgh"])
  expect decode(file) == Recording { axes: two_channels, encoding, spectra: "abcdefgh" }
}

test "fields that the search doesn't need are passed over" {
  file = file_with(concat([
    string("source_name"),
    string("HEADER_END"),
    float_field("tstart", 60_000.5),
    integer_field("telescope_id", 4),
    integer_field("nsamples", each(0, 3)),
  ]))
  expect decode(file).spectra == "abcdef".bytes
}

test "a header that can't be used is refused with its reason" {
  for name in ["nchans", "nbits", "nifs", "data_type"] {
    file = file_with(integer_field(name, each(0, 65_537)))
    expect decode(file) fails Problem.unsupported_value(name)
  }

  expect decode(file_with(string("signed") + [1])) fails Problem.unsupported_value("signed")
  expect decode(file_with(float_field("tsamp", F64.nan()))) fails Problem.unsupported_value("tsamp")
  expect decode(file_with(float_field("foff", -1500.0))) fails Problem.invalid_band
  expect decode(file_with(string("color"))) fails Problem.unknown_field("color")
  expect decode(file_with("").replace("tsamp", "refdm")) fails Problem.missing_field("tsamp")
  expect decode(file_with(integer_field("nsamples", 4))) fails Problem.wrong_length(4, 3)
}

test "a file that's cut anywhere but after a spectrum is refused" {
  file = file_with("")
  header_size = file.size - 6
  for size in 0..16 { expect decode(file[..size]) fails Problem.not_filterbank }
  for size in 16..header_size { expect decode(file[..size]) fails Problem.header_cut_short }
  for extra in [0, 1, 3, 5] {
    expect decode(file[..header_size + extra]) fails Problem.data_cut_short
  }
}

test "a damaged byte never causes a panic" (position: u8, byte: u8) {
  var file = file_with("")
  file[Int(position) % file.size] = byte
  decoded = decode(file) catch _ { return }
  expect decoded.power(decoded.axes.channel_count - 1).size == decoded.length()
}
