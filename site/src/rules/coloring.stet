import json { Json }

// A plant's colors, as 0xRRGGBB. They have no bearing on its shape or its score.
pub table Coloring | label: Str | stalk: Int | shade: Int | middle: Int | sunlit: Int {
  cream            | "Cream"    | 0x9dbb6a   | 0x6d6a38   | 0xdccfa0    | 0xfffdf0
  green            | "Green"    | 0x6f9a48   | 0x174d32   | 0x3f9e4d    | 0xc9f07f
  lime             | "Lime"     | 0x8fb04e   | 0x3c6420   | 0xa3cc3a    | 0xf6ffb0
  gold             | "Gold"     | 0x6fa05a   | 0x7a6a1c   | 0xe8b92e    | 0xfff3a8
  coral            | "Coral"    | 0xd9594c   | 0x9c2f45   | 0xff7f66    | 0xffe2c4
  violet           | "Violet"   | 0xa3509c   | 0x40277a   | 0xa065d6    | 0xffd0f2
  teal             | "Teal"     | 0x3f9a90   | 0x14506b   | 0x35b8b0    | 0xd2fff0
}

pub Coloring is Json
