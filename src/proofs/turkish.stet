// Lemmas for the claims in turkish.stet. Unicode's tables are too large to search in one go.
part of turkish

proof fn nothing_else_lowers_to_i(c: Char) {
  claim if Int(c) < 0x132 and c is not 'İ' | 'i' | 'I' | 'ı' {
    unicode.lower_char(c) is not 'İ' | 'i' | 'I' | 'ı'
  }

  claim if 0x132 <= Int(c) < 0x1000 { unicode.lower_char(c) is not 'İ' | 'i' | 'I' | 'ı' }
  claim if 0x1000 <= Int(c) < 0x2000 { unicode.lower_char(c) is not 'İ' | 'i' | 'I' | 'ı' }
  claim if 0x2000 <= Int(c) < 0x4000 { unicode.lower_char(c) is not 'İ' | 'i' | 'I' | 'ı' }
  claim if 0x4000 <= Int(c) < 0x8000 { unicode.lower_char(c) is not 'İ' | 'i' | 'I' | 'ı' }
  claim if 0x8000 <= Int(c) < 0x10000 { unicode.lower_char(c) is not 'İ' | 'i' | 'I' | 'ı' }
  claim if 0x10000 <= Int(c) < 0x20000 { unicode.lower_char(c) is not 'İ' | 'i' | 'I' | 'ı' }
  claim if 0x20000 <= Int(c) { unicode.lower_char(c) is not 'İ' | 'i' | 'I' | 'ı' }
}

proof fn nothing_else_raises_to_i(c: Char) {
  claim if Int(c) < 0x132 and c is not 'İ' | 'i' | 'I' | 'ı' {
    unicode.upper_char(c) is not 'İ' | 'i' | 'I' | 'ı'
  }

  claim if 0x132 <= Int(c) < 0x300 { unicode.upper_char(c) is not 'İ' | 'i' | 'I' | 'ı' }
  claim if 0x300 <= Int(c) < 0x500 { unicode.upper_char(c) is not 'İ' | 'i' | 'I' | 'ı' }
  claim if 0x500 <= Int(c) < 0x1000 { unicode.upper_char(c) is not 'İ' | 'i' | 'I' | 'ı' }
  claim if 0x1000 <= Int(c) < 0x1f00 { unicode.upper_char(c) is not 'İ' | 'i' | 'I' | 'ı' }
  claim if 0x1f00 <= Int(c) < 0x2000 { unicode.upper_char(c) is not 'İ' | 'i' | 'I' | 'ı' }
  claim if 0x2000 <= Int(c) < 0x4000 { unicode.upper_char(c) is not 'İ' | 'i' | 'I' | 'ı' }
  claim if 0x4000 <= Int(c) < 0x8000 { unicode.upper_char(c) is not 'İ' | 'i' | 'I' | 'ı' }
  claim if 0x8000 <= Int(c) < 0x10000 { unicode.upper_char(c) is not 'İ' | 'i' | 'I' | 'ı' }
  claim if 0x10000 <= Int(c) < 0x20000 { unicode.upper_char(c) is not 'İ' | 'i' | 'I' | 'ı' }
  claim if 0x20000 <= Int(c) { unicode.upper_char(c) is not 'İ' | 'i' | 'I' | 'ı' }
}
