// Reads a pasted transcript, or a file of subtitles. lines.stet finds the tokens on each line,
// scanner.stet makes words and stamps of them, and breaks.stet marks sentences and paragraphs.
import ./breaks
import ./editions { Edition, latest_edition }
import ./lines
import ./overlaps
import ./scanner { BackwardStamp, Scan }
import ./transcript { Transcript }

pub fn read(source: Str, edition: Edition = latest_edition) -> Transcript fails BackwardStamp {
  claim if succeeds {
    scanner.is_faithful(result.words, scanner.tokens_in(lines.of(source, edition)))
  }

  transcript_of(scanner.scan(source, edition))
}

// A transcript that was once accepted, but would be refused today, is read by the newest edition
// that accepts it. Saved quotes go on counting those words until it's corrected.
pub fn reread(source: Str) -> Transcript? {
  transcript_of(try scanner.newest_scan(source, latest_edition))
}

fn transcript_of(take scan: Scan) -> Transcript {
  Scan { words, stamps, open_ends, .. } = take scan
  Transcript { stamps: overlaps.marked(stamps, words, open_ends), words: breaks.marked(words) }
}
