// Looks for a better order, a little at a time, so that the screen can answer keys in between.
import ./night { Night }
import ./order { Freedom, Move, Order }
import ./proposal { Proposal }
import ./schedule { Plan }
import ./score { Score }
import ./scorer { Scorer }

pub const max_samples = 60
pub const max_experiments = 200

// With up to this many allowed orders, they're all tried.
const max_orders = 50_000

pub fn is_too_large(queue: Night) -> Bool {
  queue.samples.size > max_samples
    or queue.samples.sum(sample => sample.experiments.size) > max_experiments
}

// Goes round the moves, trying each on the best order so far, until a whole round finds no better.
data Round { moves: Frozen<List<Move>>, next: Size, untried: Size }

type Method = every_order(latest: Order) | single_moves(Round)

pub type Search {
  freedom: Freedom,
  scorer: Scorer,
  method: Method,
  best_score: Score,
  pub readonly best: Order,
  pub readonly has_found_better: Bool = false,
}

// `present` is the plan of the queue as it is now.
pub fn Search.new(present: Plan) -> Search {
  require not is_too_large(present.night)

  freedom = Freedom.new(present.night)
  best = Order.present(present.night)
  method: Method = if freedom.allows_at_most(max_orders) {
    :every_order(best)
  } else {
    moves = freedom.moves()
    :single_moves(Round { next: 0, untried: moves.size, moves: Frozen.of(moves) })
  }

  Search { freedom, scorer: Scorer.new(present), method, best, best_score: Score.of(present) }
}

pub fn Search.tries_every_order(self) -> Bool { @method is :every_order(_) }

// Does about this much work, as the Scorer counts it, and returns whether the search is over. Where
// it pauses makes no difference to what it finds.
pub fn Search.proceed(edit self, work: Size) -> Bool {
  pause_at = @scorer.work + work
  while @scorer.work < pause_at {
    order = @next_order() else return true

    // In a tie, the order that was tried first stays.
    if @scorer.score(order) is some(score) and score.beats(@best_score) {
      (@best, @best_score, @has_found_better) = (order, score, true)
      if edit @method is :single_moves(round) { round.untried = round.moves.size }
    }
  }

  false
}

// Returns the best order so far, unless that's the present one. `present` is as for `Search.new`.
pub fn Search.proposal(self, present: Plan) -> Proposal? {
  if not @has_found_better { return none }
  Proposal.checked(present, @best, @tries_every_order())
    else panic("the search only keeps an order that's allowed and better")
}

fn Search.next_order(edit self) -> Order? {
  match edit @method {
    :every_order(latest) => if @freedom.advance(edit latest) { latest } else { none }
    :single_moves(round) => {
      if round.untried == 0 { return none }
      move = round.moves.value[round.next]
      (round.next, round.untried) = ((round.next + 1) % round.moves.size, round.untried - 1)
      @freedom.moved(@best, move)
    }
  }
}
