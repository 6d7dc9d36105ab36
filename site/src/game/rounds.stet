// The show: fifteen chosen rounds, and then encores that are cut to order.
import ../rules/board { Board }
import ../rules/cutter
import ../rules/digits { Digit }
import ../rules/question { Question }
import ../rules/solver
import ../rules/wire { Wire }

pub type RoundNumber = Int where 1 <= it <= 9999

// `wires` has a word for each piece, as `Wire.parse` reads it.
data Script { question: Question, wires: Text }

const scripts: List<Script> = [
  Script { question: :small_sum, wires: "UUrRDD DRU RD DR" },
  Script { question: :two_rising, wires: "RrDD UR LD" },
  Script { question: :small_take_away, wires: "LU ULD LLuU LULD" },
  Script { question: :three_rising, wires: "UUrRD DLD RR RU DR" },
  Script { question: :small_sum, wires: "LU DR RDDL DLU RRdLD" },
  Script { question: :four_rising, wires: "ULL UUrR DL URRuLU LDR" },
  Script { question: :carrying_sum, wires: "DD RUrR LDL LlLUUR RR" },
  Script { question: :times_table, wires: "DD RDLlL DRU DDrRU DR" },
  Script { question: :division, wires: "UUrRD UL ULD DR DLDlL LD DRU" },
  Script { question: :take_away, wires: "RUuLL DR ULD UL LDRD LLuURD" },
  Script { question: :triple_sum, wires: "DRU LLuU RDL LL LDdRR UR" },
  Script { question: :five_rising, wires: "URRuU RDL RdL URD DDlL LL DRURD" },
  Script { question: :long_product, wires: "RD RDdDL URD UL UU LDlU RU DLU" },
  Script { question: :long_take_away, wires: "LdD RUU ULL LDRdLD LUUR UrDR DlUL LU RRD" },
  Script { question: :long_sum, wires: "DdLDR LL ULDdDR URRD UR DD LDRrU RU" },
]

pub const show_length = scripts.size

const encore_questions: List<Question> = [
  :four_rising, :times_table, :small_take_away, :take_away, :carrying_sum, :three_rising,
  :division, :long_sum, :small_sum, :triple_sum, :five_rising, :long_product, :long_take_away,
]

// `answers` has every true statement that the pieces can make.
pub type Round {
  pub readonly number: RoundNumber,
  pub readonly empty_board: Board,
  pub readonly answers: List<List<Digit>>,
}
  claim every spot in @empty_board.spots { spot is none }
  claim every statement: List<Digit> {
    @answers.has(statement) == solver.can_win(@empty_board, statement)
  }

pub fn Round.new(number: RoundNumber) -> Round {
  claim result.number == number and result.empty_board.question == question_of(number)

  question = question_of(number)
  empty_board = match scripts.get(number - 1) {
    some(script) => Board(question, script.wires.words().list().map(parse_wire))
    none => cutter.make_puzzle(question, number)
  }

  Round { number, empty_board, answers: solver.answers(empty_board) }
}

pub fn Round.write(self, answer: [Digit]) -> Text { @empty_board.question.write(answer) }

fn parse_wire(word: Str) -> Wire { Wire.parse(word) else panic("a script has a bad wire") }

pub fn question_of(number: RoundNumber) -> Question {
  if number <= show_length { return scripts[number - 1].question }
  encore_questions[(number - show_length - 1) % encore_questions.size]
}

pub fn title(number: RoundNumber) -> Text {
  if number <= show_length { "Round {number}" } else { "Encore {number - show_length}" }
}

pub fn next(number: RoundNumber) -> RoundNumber { RoundNumber.of(number + 1) else 1 }
