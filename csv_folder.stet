// The provider that reads the sources from CSV files.

part of price_bands

import grants
import ./csv_formats { FileRow }

// Provides the sources from CSV files. Paths are relative to `folder`, and can't leave it.
pub data CsvFolder { folder: grants.Readable }

pub CsvFolder is PriceFile {
  fn read_closes(self, path: Str) -> PriceFile.read_closes uses files.read {
    claim if result is :ok(rows) { is_whole_file(rows, path) }
    claim result is :ok(_) or is_bad_file<Close>(path)

    :ok(@read_file<Close>(path) catch problem { return :failed(problem) })
  }
}

pub CsvFolder is ActionFeed {
  fn read_actions(self, path: Str) -> ActionFeed.read_actions uses files.read {
    claim if result is :ok(rows) { is_whole_file(rows, path) }
    claim result is :ok(_) or is_bad_file<CorporateAction>(path)

    :ok(@read_file<CorporateAction>(path) catch problem { return :failed(problem) })
  }
}

pub CsvFolder is DatedPriceFile {
  fn read_dated_closes(self, path: Str) -> DatedPriceFile.read_dated_closes uses files.read {
    claim if result is :ok(rows) { is_whole_file(rows, path) }
    claim result is :ok(_) or is_bad_file<DatedClose>(path)

    :ok(@read_file<DatedClose>(path) catch problem { return :failed(problem) })
  }
}

pub CsvFolder is DatedActionFeed {
  fn read_dated_actions(self, path: Str) -> DatedActionFeed.read_dated_actions uses files.read {
    claim if result is :ok(rows) { is_whole_file(rows, path) }
    claim result is :ok(_) or is_bad_file<DatedAction>(path)

    :ok(@read_file<DatedAction>(path) catch problem { return :failed(problem) })
  }
}

fn CsvFolder.read_file<Row: FileRow>(self, path: Str) -> List<Row> fails ReadProblem {
  text = @read_text(path)
  Row.parse_file(text) catch bad { fail :invalid(bad.line, bad.reason) }
}

fn CsvFolder.read_text(self, path: Str) -> Text fails ReadProblem {
  bytes = @folder.read(path) catch e {
    match e.reason {
      :missing => fail :missing
      :canceled => fail :canceled
      else => fail :unreadable("{e.reason}")
    }
  }

  if bytes.utf8() is some(text) { return text }

  // A file that was cut off inside a character isn't UTF-8 either, but it's the cut that matters.
  start = bytes.trim_partial_char().utf8() else fail :unreadable("it isn't UTF-8 text")
  cut = csv_formats.cut_off(start)
  fail :invalid(cut.line, cut.reason)
}

// The claims are written in terms of these definitions.

// The rows come from the whole text of the file that was named. So a read that fails in any way is
// never taken for a day without actions.
spec fn is_whole_file<Row: FileRow>(rows: [Row], path: Str) -> Bool {
  any grants.Readable.read(_, name, _) returned whole {
    name == path
      and whole.utf8() is some(contents)
      and Row.parse_file(contents) returns parsed
      and parsed == rows
  }
}

// The file was asked for, but the read failed, or it isn't text, or its text is refused.
spec fn is_bad_file<Row: FileRow>(path: Str) -> Bool {
  grants.Readable.read(name: path) called and every grants.Readable.read returned whole {
    if whole.utf8() is some(contents) { Row.parse_file(contents) fails _ }
  }
}
