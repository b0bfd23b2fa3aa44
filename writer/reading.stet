// Cuts the input into runs of text and requests, and acts on each request.

part of writer

// Returns how much of the block it has read.
pub fn Writer.read_block(edit self, block: Str, stops_at_clause: Bool) -> Size {
  proved require @is_sound() and @has_heard()
  claim @is_sound() and @has_heard()
  claim block.is_boundary(result)
  claim result == block.size or (stops_at_clause and block[result] == Code.clause.byte)
  claim @input() == old @input() + block.bytes[..result]

  // So a run has no codes in it, and a request is a whole character.
  proof codes.only_low_bytes_are_requests()
  var at = 0
  while at < block.size {
    // Between runs and requests, the writer is in a state that could end a push.
    invariant @is_sound() and @has_heard() and block.is_boundary(at)

    // No byte is skipped or read twice.
    invariant @input() == old @input() + block.bytes[..at]

    var end = at + 1
    if codes.meanings[block[at]] is :text {
      // A list's first own comma is read just as if a fragment had ended there.
      end = runs.end(block, at, stops_at_comma: @lists.seeks_own_comma())
      @write_run(block[at..end])
    } else if block[at] == Code.clause.byte and stops_at_clause {
      break
    } else {
      @read_request(block[at])
    }

    at = end
  }

  at
}

fn Writer.read_request(edit self, byte: u8) {
  proved require @is_sound() and @has_heard() and not rules.is_visible(byte)
  claim @is_sound() and @input() == old @input() + [byte]
  claim @has_heard()

  proof {
    one_more_request(@first_depth(), @requests, byte)
    one_more_break(@all_breaks(), @first_depth(), @requests, byte)
    gaps_are_right(@all_breaks(), @first_depth(), @requests, @lists.depth())
    no_requests(@lists.depth())
    split_begins(@first_depth(), @requests)
    if @waiting_article is some(article) {
      split_goes_on(@first_depth(), article.requests_before, @requests, byte)
      if byte != Code.end_list.byte or article.list_depth < @lists.depth() {
        prepending_can_wait(article.breaks, @breaks, byte, @nesting())
      }
    }
  }

  @act_on(byte)
  @requests = proof_only(@requests + [byte])

  // Taken together, the breaks on both sides of an article have heard just this one more request.
  prove @all_breaks() == (old @all_breaks()).then(byte, old @nesting())
  prove old @nesting().depth == old @asked().depth
    and old @nesting().empty_depth() == old @asked().empty_depth()
  prove @all_breaks() == (old @all_breaks()).then(byte, old @asked())
  prove @all_breaks().sums_up(@first_depth(), @requests)
  prove if @waiting_article is some(article) { article.splits(@first_depth(), @requests, @breaks) }
}

inline fn Writer.act_on(edit self, byte: u8) {
  spec ends_word = next_gap(:nothing, old @lists.depth(), byte) is not :nothing

  proved require @is_sound() and not @is_after_article() and not rules.is_visible(byte)
  claim @is_sound() and @has_only_settled(old self, if ends_word { :word } else { :nothing })
  claim if ends_word { @held_article?.has_word != true }
  claim @nesting()
    == Asked { ..(old self).nesting().then(byte), has_list_end: false, space: :unasked }
  claim if @waiting_article is some(now) {
    if byte == Code.article.byte {
      now.requests_before == @requests
        and now.breaks == old @all_breaks()
        and @breaks == Breaks.new()
    } else {
      old @waiting_article is some(was)
        and now.requests_before == was.requests_before
        and now.breaks == was.breaks
        and @breaks == (old @breaks).then(byte, old @nesting())
    }
  } else {
    @breaks == (old @all_breaks()).then(byte, old @nesting())
  }

  match codes.meanings[byte] {
    :text => never
    :space => @request_gap(:space)
    :newline => @request_gap(:newline)
    :code(code) => @obey(code)
  }
}

inline fn Writer.obey(edit self, code: Code) {
  proved require @is_sound() and not @is_after_article()

  match code {
    :article => @request_article()
    :sentence => @capital.make(@lists.empty_depth())
    :line => @request_gap(:line)
    :paragraph => @request_gap(:paragraph)
    :italic => @styles.turn_on(:italic)
    :end_italic => @styles.turn_off(:italic, edit @draft)
    :bold => @styles.turn_on(:bold)
    :end_bold => @styles.turn_off(:bold, edit @draft)
    :underline => @styles.turn_on(:underline)
    :end_underline => @styles.turn_off(:underline, edit @draft)
    :fixed => @styles.turn_on(:fixed)
    :end_fixed => @styles.turn_off(:fixed, edit @draft)
    :list => @lists.begin(:all_of)
    :choice => @lists.begin(:one_of)
    :item => if @lists.depth() > 0 { @end_item() } else { @request_gap(:space) }
    :end_list => if @lists.depth() > 0 {
      @end_item()
      @breaks.end_list(@lists.depth())
      @capital.end_list(@lists.depth())
      @end_list()
    }
    // The writer is never inside a clause, so these mean nothing to it.
    :clause | :end_clause | :if_none | :if_one | :if_many | :if_any => {}
  }
}

inline fn Writer.request_gap(edit self, gap: Gap) {
  proved require @is_sound() and not @is_after_article()

  @end_word()
  @breaks.request(gap, @lists.empty_depth())
}
