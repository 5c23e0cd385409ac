// The colors that the pictures and their legend share.
import shading { Rgb, srgb }

pub table Paint | hex: u32 {
  water         | 0x07182b
  glass         | 0xf4f6ee
  cut           | 0x35b6c9
  route         | 0xffc533
  doorway       | 0x6dff8a
  loose         | 0xff4438
  sealed        | 0xb45cff
}

pub fn Paint.color(self) -> Rgb { srgb(@hex) }
pub fn Paint.css(self) -> Text { css(@hex) }

pub fn css(hex: u32) -> Text { "#{hex.hex(6)}" }
