// A color packed for the innermost loop. Red, blue, green and opacity each have 16 bits of one
// word, so a single multiplication scales all four. Shares here are in 256ths.
import ../blend { Color }

const parts: u64 = 0x00ff_00ff_00ff_00ff
const opacity_part: u64 = 0x00ff_0000_0000_0000

pub type Pixel = u64

// The four bytes that a canvas takes, with red lowest.
pub fn rgba(color: Color, opacity: F64) -> u32 {
  byte(color.red)
    | (byte(color.green) << 8)
    | (byte(color.blue) << 16)
    | (byte(opacity * 255.0) << 24)
}

fn byte(value: F64) -> u32 { u32(value.to_int_clamped(0, 255)) }

pub inline fn unpack(bytes: u32) -> Pixel { (u64(bytes) | (u64(bytes) << 24)) & parts }

pub inline fn pack(pixel: Pixel) -> u32 { u32.wrap(pixel | (pixel >> 24)) }

pub inline fn between(from: Pixel, to: Pixel, share: u8) -> Pixel {
  ((from *% (256 - u64(share)) +% to *% u64(share)) >> 8) & parts
}

// Moves the color toward another, and leaves its opacity alone.
pub inline fn tinted(pixel: Pixel, tint: Pixel, share: u8) -> Pixel {
  between(pixel, (tint & ~opacity_part) | (pixel & opacity_part), share)
}

test "packing loses nothing" (bytes: u32) { expect pack(unpack(bytes)) == bytes }

expect pack(between(unpack(0xff00_80ff), unpack(0x0040_8000), 64)) == 0xbf10_80bf
expect pack(tinted(unpack(0x80ff_ffff), 0, 128)) == 0x807f_7f7f
