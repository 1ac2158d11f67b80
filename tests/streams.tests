// Feeds a Decoder, as a caller does who carries on after each failure.

import branchtrace { DecodeError, Decoder, Piece, Program }

pub type Answer = piece(Piece) | refused(DecodeError)

// Pushes the bytes, and asks until the decoder has nothing more to give.
pub fn fed(edit decoder: Decoder, bytes: [u8]) -> List<Answer> {
  decoder.push(bytes)
  answers_from(edit decoder)
}

// All that a new Decoder gives for a capture. It's asked after each chunk, and after it's closed.
// With no `chunk_size`, it has the whole capture and is closed before it's first asked.
pub fn streamed(program: Program, capture: [u8], chunk_size: Size? = none) -> List<Answer> {
  var decoder = Decoder.new(program), answers = List<Answer>()
  if chunk_size is some(size) {
    for chunk in capture.chunks(size) { answers.append(fed(edit decoder, chunk)) }
  } else {
    decoder.push(capture)
  }

  decoder.close()
  answers + answers_from(edit decoder)
}

// Fails the test if any segment was refused.
pub fn pieces_in(answers: [Answer]) -> List<Piece> {
  answers.map(answer => match answer {
    :piece(piece) => piece
    :refused(error) => panic("{error}")
  })
}

fn answers_from(edit decoder: Decoder) -> List<Answer> {
  var answers = List<Answer>()
  loop {
    piece = decoder.next() catch error {
      answers.push(:refused(error))
      continue
    }

    answers.push(:piece(piece else return answers))
  }
}
