// Lemmas for the claims in turkish.stet.
part of turkish

// Unicode's tables are too large to search in one go, so these two take a block at a time.

proof fn nothing_else_lowers_to_i(c: Char) {
  claim if Int(c) < 0x132 and c is not 'İ' | 'i' | 'I' | 'ı' {
    unicode.lower_char(c) is not 'İ' | 'i' | 'I' | 'ı'
  }

  claim if 0x132 <= Int(c) < 0x1000 { unicode.lower_char(c) is not 'İ' | 'i' | 'I' | 'ı' }
  claim if 0x1000 <= Int(c) < 0x2000 { unicode.lower_char(c) is not 'İ' | 'i' | 'I' | 'ı' }
  claim if 0x2000 <= Int(c) < 0x4000 { unicode.lower_char(c) is not 'İ' | 'i' | 'I' | 'ı' }
  claim if 0x4000 <= Int(c) < 0x8000 { unicode.lower_char(c) is not 'İ' | 'i' | 'I' | 'ı' }
  claim if 0x8000 <= Int(c) < 0x10000 { unicode.lower_char(c) is not 'İ' | 'i' | 'I' | 'ı' }
  claim if 0x10000 <= Int(c) < 0x20000 { unicode.lower_char(c) is not 'İ' | 'i' | 'I' | 'ı' }
  claim if 0x20000 <= Int(c) { unicode.lower_char(c) is not 'İ' | 'i' | 'I' | 'ı' }
}

proof fn nothing_else_raises_to_i(c: Char) {
  claim if Int(c) < 0x132 and c is not 'İ' | 'i' | 'I' | 'ı' {
    unicode.upper_char(c) is not 'İ' | 'i' | 'I' | 'ı'
  }

  claim if 0x132 <= Int(c) < 0x300 { unicode.upper_char(c) is not 'İ' | 'i' | 'I' | 'ı' }
  claim if 0x300 <= Int(c) < 0x1000 { unicode.upper_char(c) is not 'İ' | 'i' | 'I' | 'ı' }
  claim if 0x1000 <= Int(c) < 0x1f00 { unicode.upper_char(c) is not 'İ' | 'i' | 'I' | 'ı' }
  claim if 0x1f00 <= Int(c) < 0x2000 { unicode.upper_char(c) is not 'İ' | 'i' | 'I' | 'ı' }
  claim if 0x2000 <= Int(c) < 0x4000 { unicode.upper_char(c) is not 'İ' | 'i' | 'I' | 'ı' }
  claim if 0x4000 <= Int(c) < 0x8000 { unicode.upper_char(c) is not 'İ' | 'i' | 'I' | 'ı' }
  claim if 0x8000 <= Int(c) < 0x10000 { unicode.upper_char(c) is not 'İ' | 'i' | 'I' | 'ı' }
  claim if 0x10000 <= Int(c) < 0x20000 { unicode.upper_char(c) is not 'İ' | 'i' | 'I' | 'ı' }
  claim if 0x20000 <= Int(c) { unicode.upper_char(c) is not 'İ' | 'i' | 'I' | 'ı' }
}

pub proof fn dots_join(first: [u8], second: [u8]) {
  require is_utf8(first)

  claim dots(first + second) == dots(first) + dots(second)
}

pub proof fn dots_cut(text: [u8], at: Int) {
  require is_utf8(text), text.is_boundary(at)

  claim is_utf8(text[..at]) and is_utf8(text[at..])
  claim dots(text) == dots(text[..at]) + dots(text[at..])

  utf8_chars_cut(text, at)
}

pub proof fn dots_of_words(text: [u8]) {
  require is_utf8(text)
  decreases text.size

  claim text.word_list().flat_map(word => dots(word)) == dots(text)

  start = text.word_start(0)
  spaces_have_no_dots(text, start)
  if start == text.size { return }
  end = text.word_end(start + 1)
  dots_cut(text[start..], end - start)
  dots_of_words(text[end..])
}

proof fn spaces_have_no_dots(text: [u8], count: Int) {
  require is_utf8(text), 0 <= count <= text.size, every i in 0..count { text[i] <= ' ' }
  decreases count

  claim is_utf8(text[count..]) and dots(text) == dots(text[count..])

  if count == 0 { return }
  spaces_have_no_dots(text[1..], count - 1)
}
