import ./primer_id { PrimerId }

// Why an encoder refused a call. The call has changed nothing.
pub type EncodeError =
  | misplaced_event      // It can't come here, as with a key in an array.
  | too_deep             // It would pass `Limits.max_depth`.
  | text_too_long        // It would pass `Limits.max_text_size`.
  | unfinished_document  // The stream can't end while a container is open.
  | finished             // The stream has already ended.
  | partly_written       // The document can't be abandoned, since a reader may have its start.

EncodeError is Shown {
  fn text(self) -> Text {
    match self {
      :misplaced_event => "that event can't come at this point of a document"
      :too_deep => "the document is nested deeper than max_depth"
      :text_too_long => "a key, string or number is longer than max_text_size"
      :unfinished_document => "the stream can't end inside an object or an array"
      :finished => "the stream has already been finished"
      :partly_written => "the document can't be abandoned, because part of it has been written"
    }
  }
}

// Why a stream can't be decoded.
pub type DecodeError =
  | not_a_stream              // It doesn't begin as any version that this release knows.
  | bad_checksum              // Bytes were changed, lost or reordered.
  | malformed                 // It holds something that no encoder writes.
  | truncated                 // It stops before its end.
  | trailing_bytes            // It goes on after its end.
  | too_deep                  // It passes `Limits.max_depth`.
  | text_too_long             // It passes `Limits.max_text_size`.
  | stopped                   // An earlier call failed.
  | missing_primer(PrimerId)  // It needs this primer, which the decoder wasn't given.

DecodeError is Shown {
  fn text(self) -> Text {
    match self {
      :not_a_stream => "the data isn't a docshrink stream of a version that this release reads"
      :bad_checksum => "the stream is damaged: a checksum doesn't match"
      :malformed => "the stream is damaged: it holds something that no encoder writes"
      :truncated => "the stream stops before its end"
      :trailing_bytes => "there's more data after the end of the stream"
      :too_deep => "a document is nested deeper than max_depth"
      :text_too_long => "a key, string or number is longer than max_text_size"
      :stopped => "the decoder can't go on, because an earlier call failed"
      :missing_primer(id) => "the stream needs the primer {id}, which the decoder wasn't given"
    }
  }
}

// Why bytes can't be loaded as a primer.
pub type PrimerError =
  | not_a_primer  // They don't begin as any primer that this release knows.
  | damaged       // They were changed, cut short or added to.

PrimerError is Shown {
  fn text(self) -> Text {
    match self {
      :not_a_primer => "the data isn't a docshrink primer of a version that this release loads"
      :damaged => "the primer is damaged: it was changed, cut short or added to"
    }
  }
}
