// Shows where a quotation stands among the words of either copy.
part of response

proof fn spelled_out_is_a_stretch(response: Response, copied: [Word], start: Int, end: Int) {
  require copied == response.first.words or copied == response.second.words
  require 0 <= start < end <= copied.size
  decreases end
  claim on_one_line(words.spelled(copied[..end]))
    == on_one_line(words.spelled(copied[..start]) + copied[start].gap.text.bytes)
      + on_one_line(spelled_out(response, start, end))

  if end - 1 > start { spelled_out_is_a_stretch(response, copied, start, end - 1) }
  prove words.spelled(copied[..end])
    == words.spelled(copied[..end - 1])
      + copied[end - 1].gap.text.bytes
      + copied[end - 1].text.bytes
}
