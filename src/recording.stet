// A grid of power by time and frequency.

// With this many channels, one 16-bit sample from each still adds up within 32 bits.
pub type ChannelCount = Int where 2 <= it <= 65_536

// These ranges are far wider than any telescope's, and keep every delay a finite number.
pub type Megahertz = F64 where 0.001 <= it <= 1e7, "has to be from 0.001 to 10,000,000"
pub type ChannelWidth = F64 where 1e-6 <= it <= 1e7, "has to be from 0.000001 to 10,000,000"
pub type SampleSeconds = F64 where 1e-9 <= it <= 1e6

// The grid's axes. Channels are numbered from 0, and may rise or fall in frequency.
pub data Axes {
  channel_count: ChannelCount,
  first_mhz: Megahertz,
  step_mhz: F64,
  sample_seconds: SampleSeconds,
} where is_valid_band(channel_count, first_mhz, step_mhz)

pub fn is_valid_band(channel_count: ChannelCount, first_mhz: F64, step_mhz: F64) -> Bool {
  last_mhz = first_mhz + F64(channel_count - 1) * step_mhz
  Megahertz.of(first_mhz) is not none
    and Megahertz.of(last_mhz) is not none
    and ChannelWidth.of(step_mhz.abs()) is not none
}

pub fn Axes.mhz(self, channel: Int) -> F64 { @first_mhz + F64(channel) * @step_mhz }
pub fn Axes.top_mhz(self) -> F64 { max(@mhz(0), @mhz(@channel_count - 1)) }
pub fn Axes.bottom_mhz(self) -> F64 { min(@mhz(0), @mhz(@channel_count - 1)) }

// How a sample is stored. All are little-endian, and the narrow ones fill a byte from its low end.
pub table Encoding | bits: Int {
  unsigned1        | 1
  unsigned2        | 2
  unsigned4        | 4
  unsigned8        | 8
  unsigned16       | 16
  float32          | 32
}

// The samples stay packed as they came, one spectrum after another, since a recording can fill
// much of a machine's memory.
pub data Recording { axes: Axes, encoding: Encoding, spectra: [u8] }

// The number of samples in each channel.
pub fn Recording.length(self) -> Size { @spectra.size * 8 / (@axes.channel_count * @encoding.bits) }

// Returns one channel's power, in order of time.
pub fn Recording.power(self, channel: Size) -> List<F64> {
  require channel < @axes.channel_count

  List.filled_by(@length(), time => @sample(time * @axes.channel_count + channel))
}

fn Recording.sample(self, index: Size) -> F64 {
  match @encoding {
    :unsigned1 | :unsigned2 | :unsigned4 => {
      bit = index * @encoding.bits
      F64((Int(@spectra[bit / 8]) >> (bit % 8)) & ((1 << @encoding.bits) - 1))
    }
    :unsigned8 => F64(@spectra[index])
    :unsigned16 => F64(@spectra.load_le16(2 * index))
    :float32 => F64(F32.from_bits(@spectra.load_le32(4 * index)))
  }
}
