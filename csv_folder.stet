// The provider that reads the sources from CSV files.

part of price_bands

import grants
import ./csv_formats

// Provides the sources from CSV files. Paths are relative to `folder`, and can't leave it.
pub data CsvFolder { folder: grants.Readable }

pub CsvFolder is PriceFile {
  fn read_closes(self, path: Str) -> PriceFile.read_closes uses files.read {
    // Rows only come from the whole text of the file that was named.
    claim if result is :ok(rows) {
      any grants.Readable.read(_, name, _) returned whole {
        name == path
          and whole.utf8() is some(contents)
          and csv_formats.parse_closes(contents) returns parsed
          and parsed == rows
      }
    }

    // It only fails if the read does, or the file isn't text, or the text is refused.
    claim grants.Readable.read(name: path) called
    claim every grants.Readable.read returned whole {
      if whole.utf8() is some(contents) {
        result is :ok(_) or csv_formats.parse_closes(contents) fails _
      }
    }

    text = @read_text(path) catch problem { return :failed(problem) }
    :ok(csv_formats.parse_closes(text) catch e { return :failed(:invalid(e.line, e.reason)) })
  }
}

pub CsvFolder is ActionFeed {
  fn read_actions(self, path: Str) -> ActionFeed.read_actions uses files.read {
    // A read that fails in any way is never taken for a day without actions.
    claim if result is :ok(rows) {
      any grants.Readable.read(_, name, _) returned whole {
        name == path
          and whole.utf8() is some(contents)
          and csv_formats.parse_actions(contents) returns parsed
          and parsed == rows
      }
    }

    // It only fails if the read does, or the file isn't text, or the text is refused.
    claim grants.Readable.read(name: path) called
    claim every grants.Readable.read returned whole {
      if whole.utf8() is some(contents) {
        result is :ok(_) or csv_formats.parse_actions(contents) fails _
      }
    }

    text = @read_text(path) catch problem { return :failed(problem) }
    :ok(csv_formats.parse_actions(text) catch e { return :failed(:invalid(e.line, e.reason)) })
  }
}

pub CsvFolder is DatedPriceFile {
  fn read_dated_closes(self, path: Str) -> DatedPriceFile.read_dated_closes uses files.read {
    // Rows only come from the whole text of the file that was named.
    claim if result is :ok(rows) {
      any grants.Readable.read(_, name, _) returned whole {
        name == path
          and whole.utf8() is some(contents)
          and csv_formats.parse_dated_closes(contents) returns parsed
          and parsed == rows
      }
    }

    // It only fails if the read does, or the file isn't text, or the text is refused.
    claim grants.Readable.read(name: path) called
    claim every grants.Readable.read returned whole {
      if whole.utf8() is some(contents) {
        result is :ok(_) or csv_formats.parse_dated_closes(contents) fails _
      }
    }

    text = @read_text(path) catch problem { return :failed(problem) }
    :ok(csv_formats.parse_dated_closes(text) catch e { return :failed(:invalid(e.line, e.reason)) })
  }
}

pub CsvFolder is DatedActionFeed {
  fn read_dated_actions(self, path: Str) -> DatedActionFeed.read_dated_actions uses files.read {
    // A read that fails in any way is never taken for a feed without actions.
    claim if result is :ok(rows) {
      any grants.Readable.read(_, name, _) returned whole {
        name == path
          and whole.utf8() is some(contents)
          and csv_formats.parse_dated_actions(contents) returns parsed
          and parsed == rows
      }
    }

    // It only fails if the read does, or the file isn't text, or the text is refused.
    claim grants.Readable.read(name: path) called
    claim every grants.Readable.read returned whole {
      if whole.utf8() is some(contents) {
        result is :ok(_) or csv_formats.parse_dated_actions(contents) fails _
      }
    }

    text = @read_text(path) catch problem { return :failed(problem) }
    :ok(csv_formats.parse_dated_actions(text) catch e {
      return :failed(:invalid(e.line, e.reason))
    })
  }
}

fn CsvFolder.read_text(self, path: Str) -> Text fails ReadProblem {
  bytes = @folder.read(path) catch e {
    match e.reason {
      :missing => fail :missing
      :canceled => fail :canceled
      else => fail :unreadable("{e.reason}")
    }
  }

  if bytes.utf8() is some(text) { return text }

  // A file that was cut off inside a character isn't UTF-8 either, but it's the cut that matters.
  start = bytes.trim_partial_char().utf8() else fail :unreadable("it isn't UTF-8 text")
  cut = csv_formats.cut_off(start)
  fail :invalid(cut.line, cut.reason)
}
