// A score for code, outlines and other indented text, to pass to `readable.tidy`. It favors blank
// lines and the ends of blocks and branches. Cutting a block from its header or its closing line is
// awkward.

pub module

import ./line_roles { role_of }
import ./readable { Score }

// How the nearest lines of text above and below a boundary relate.
//
// A new last branch ends before a closer, so `before_branch` alone has to be worth two boundaries
// between siblings. Any more, and a change that lies between closers would slide to a nested
// branch.
table Boundary     | score: Score {
  after_block      | 500
  between_closers  | 200
  before_branch    | 200
  between_siblings | 100
  after_header     | 0
  before_closer    | 0
}

const text_edge_score: Score = 1500

// The first is larger, so that a change takes the blank line after it and not the one before.
const after_blank_bonus: Score = 700
const before_blank_bonus: Score = 600

// Each column of indentation costs a point. The cap keeps depth from outweighing anything else.
const max_depth_penalty = 99

const tab_width = 8

// How many lines are looked at on each side of a boundary. It keeps a long run of blank lines from
// being read again for each boundary in it.
const context_size = 16

// Scores the boundary before `lines[at]`. The lines may have their endings or not.
pub fn by_line(lines: [Str], at: Size) -> Score {
  require at <= lines.size

  if at == 0 or at == lines.size { return text_edge_score }

  above = lines[..at].last_items(context_size).last_where(line => not line.is_blank()) else ""
  below = lines[at..].first_items(context_size).first_where(line => not line.is_blank()) else ""
  bonus = if lines[at].is_blank() {
    before_blank_bonus
  } else if lines[at - 1].is_blank() {
    after_blank_bonus
  } else {
    0
  }

  boundary(above, below).score + bonus - i32(min(indentation(below), max_depth_penalty))
}

// A branch above counts as a closer does, since it has finished a block too.
fn boundary(above: Str, below: Str) -> Boundary {
  match role_of(below) {
    :branch | :closer if role_of(above) != :statement => :between_closers
    :branch => :before_branch
    :closer => :before_closer
    :statement if indentation(below) > indentation(above) => :after_header
    :statement if indentation(below) < indentation(above) => :after_block
    :statement if role_of(above) != :statement => :after_block
    :statement => :between_siblings
  }
}

fn indentation(line: Str) -> Int {
  var columns = 0
  for byte in line.bytes {
    match byte {
      ' ' => columns += 1
      '\t' => columns += tab_width - columns % tab_width
      else => break
    }
  }

  columns
}
