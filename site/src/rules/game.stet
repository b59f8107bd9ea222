// One attempt at a beach. A player can only do two things: type a letter, and finish the word.
import ./beach { Beach }
import ./fox { Memory }
import ./grid { Cell, distance, step_toward }
import ./moves { can_enter, can_press, entering, with_keys }

pub type Letter = u8 where 'A' <= it <= 'Z'
pub type Outcome = playing | won | lost

// Why the fox took a step.
pub type Reason = lured | unconvinced | free_move
pub data Step { to: Cell, reason: Reason }

// A word that's unfinished or unlisted is a stumble.
pub type Verdict = listed | unfinished | unlisted
pub data Turn { word: Text, verdict: Verdict }

pub type Game {
  pub readonly beach: Frozen<Beach>,
  pub readonly fox: Cell,
  // He has a memory for each stone, in the same order.
  pub readonly record: List<Memory>,
  pub readonly typed: Text = "",
  // Where he stood before the first letter of the word that's being typed.
  pub readonly word_start: Cell,
  pub readonly trail: List<Step> = [],
  pub readonly turns: List<Turn> = [],
  pub readonly outcome: Outcome = :playing,
}
  claim @record.size == @beach.stones.size
  claim every i, memory in @record { memory.word == @beach.stones[i].word }
  claim (@outcome == :lost) == (@fox == @beach.nest)
  claim if @outcome == :won { @beach.is_in_dunes(@fox) }
  claim if @typed.is_empty() { @word_start == @fox }
  claim if @outcome == :playing { @word_start != @beach.nest }

  // He never leaps. His trail leads a step at a time from where he started to where he stands.
  claim @fox == place_after(@beach.fox_start, @trail, @trail.size)
  claim every i, step in @trail {
    distance(place_after(@beach.fox_start, @trail, i), step.to) <= 1
  }

  // Whatever move is added later, it can't take letters back either.
  claim every pub method { keeps_letters(old self, self) }

pub fn Game.new(take beach: Beach) -> Game {
  claim result.outcome == :playing and result.fox == beach.fox_start and result.typed.is_empty()
  claim result.beach.value == beach and result.word_start == result.fox and result.turns.is_empty()
  claim result.trail.is_empty(), every memory in result.record { memory.tricks == 0 }

  start = beach.fox_start
  record = beach.stones.map(stone => Memory { word: stone.word })
  Game { beach: Frozen.of(beach), fox: start, word_start: start, record }
}

// The stone that he's running toward, by its position in the beach's list.
pub fn Game.guess(self) -> Int? { fox.guess(@record, @typed) }

pub fn Game.steps_from_nest(self) -> Int { distance(@fox, @beach.nest) }

pub fn Game.stumbles(self) -> Int { @turns.count(turn => turn.verdict != :listed) }

// What the letters so far would count as, if the word ended here.
pub fn Game.verdict(self) -> Verdict {
  claim (result == :listed) == @beach.words.has(@typed)
  claim (result == :unlisted) == (every word in @beach.words { not word.starts_with(@typed) })

  if @beach.words.has(@typed) { return :listed }
  if @beach.words.any(word => word.starts_with(@typed)) { :unfinished } else { :unlisted }
}

pub fn Game.type_letter(edit self, letter: Letter) {
  spec was_playing = old @outcome == :playing
  claim if not was_playing { identical(self, old self) }
  claim if was_playing { @typed.bytes == old @typed.bytes + [letter] }
  claim if was_playing {
    goal = match fox.guess(old @record, @typed) {
      some(stone) => @beach.stones[stone].cell
      none => @beach.nest
    }

    @fox == step_toward(old @fox, goal) and @outcome != :won
  }

  claim @record == old @record and @turns == old @turns and @word_start == old @word_start
  claim identical(@beach, old @beach)

  // The guess that's shown after a letter is the one that he stepped toward.
  claim if was_playing { @guess() == fox.guess(old @record, @typed) }

  claim if was_playing {
    reason: Reason = if @guess() is none { :unconvinced } else { :lured }
    @trail == old @trail + [Step { to: @fox, reason }]
  }

  // No letter lets him leap at the nest.
  claim distance(old @fox, @fox) <= 1

  if @outcome != :playing { return }
  @typed.push(letter)
  guess = fox.guess(@record, @typed)
  @fox = step_toward(@fox, @beach.goal(guess))
  @trail.push(Step { to: @fox, reason: if guess is none { :unconvinced } else { :lured } })
  if @fox == @beach.nest { @outcome = :lost }
}

pub fn Game.finish_word(edit self) {
  spec has_word = old @outcome == :playing and not old @typed.is_empty()
  spec is_listed = (old @beach).words.has(old @typed)
  spec nest = old @beach.nest
  spec nearest = min(distance(old @word_start, nest), distance(old @fox, nest))
  claim if not has_word { identical(self, old self) }
  claim if has_word { @typed.is_empty() and @word_start == @fox }
  claim if has_word { @record == fox.learn(old @record, old @typed) }
  claim if has_word {
    @turns == old @turns + [Turn { word: old @typed, verdict: (old self).verdict() }]
  }

  claim if has_word {
    (@outcome == :won) == (is_listed and @beach.is_in_dunes(@fox))
  }

  claim if has_word and not is_listed { distance(@fox, nest) == max(0, nearest - 1) }
  claim identical(@beach, old @beach)

  // The free move is a walk from where he stood, with every step toward the nest.
  claim @trail.starts_with(old @trail)
  claim @trail.size - old @trail.size == distance(old @fox, nest) - distance(@fox, nest)
  claim @fox == walked(old @fox, nest, @trail.size - old @trail.size)
  claim every i in old @trail.size..@trail.size {
    from = place_after(@beach.fox_start, @trail, i)
    @trail[i] == Step { to: step_toward(from, nest), reason: :free_move }
  }

  // So he ends up between there and the nest, and never off to one side or beyond it.
  claim distance(old @fox, @fox) + distance(@fox, nest) == distance(old @fox, nest)

  // Finishing a listed word never costs a step. A stumble always costs ground, whether that's
  // counted from the word's first letter or from its last.
  claim if is_listed { @fox == old @fox }
  claim if has_word and not is_listed {
    distance(@fox, nest) < distance(old @fox, nest)
      and distance(@fox, nest) < distance(old @word_start, nest)
  }

  if @outcome != :playing or @typed.is_empty() { return }
  verdict = @verdict()
  if verdict != :listed { @take_free_move() } else if @beach.is_in_dunes(@fox) { @outcome = :won }

  @record = fox.learn(@record, @typed)
  @turns.push(Turn { word: replace(edit @typed, ""), verdict })
  @word_start = @fox
}

// He wins back whatever ground the word cost him, and one step more. With a move of a fixed length,
// it would pay to type out a long stone and stumble on purpose.
fn Game.take_free_move(edit self) {
  require @outcome == :playing, not @typed.is_empty()

  nest = @beach.nest
  remaining = max(0, min(distance(@word_start, nest), distance(@fox, nest)) - 1)
  while distance(@fox, nest) > remaining {
    invariant distance(@fox, nest) >= remaining
    invariant distance(old @fox, @fox) + distance(@fox, nest) == distance(old @fox, nest)
    invariant @fox == walked(old @fox, nest, @trail.size - old @trail.size)

    @fox = step_toward(@fox, nest)
    @trail.push(Step { to: @fox, reason: :free_move })
  }

  if @fox == nest { @outcome = :lost }
}

// The game as it would be after typing these letters and finishing the word.
pub fn Game.after(self, letters: Str) -> Game {
  claim identical(result, entering(self, letters.bytes))
  claim can_enter(self, letters.bytes)

  // Unless he reaches the nest on the way, that plays one word, with no letter lost or added.
  claim if @outcome != :playing { identical(result, self) }
  claim if @outcome == :playing and result.outcome != :lost and @typed.size + letters.size > 0 {
    result.typed.is_empty()
      and result.turns.size == @turns.size + 1
      and result.turns.starts_with(@turns)
      and result.turns[@turns.size].word == @typed + letters
  }

  claim identical(result.beach, @beach)

  var game = self
  for done, byte in letters.bytes {
    invariant identical(game, with_keys(self, letters.bytes[..done]))
    invariant can_press(self, letters.bytes[..done])

    game.type_letter(Letter.of(byte) else panic("words are in capitals"))
  }

  game.finish_word()
  game
}

// The game as it would be after spelling this word, unless the letters so far rule that out.
pub fn Game.completing(self, word: Str) -> Game? {
  claim (result is none) == (@outcome != :playing or not word.starts_with(@typed))
  claim if result is some(next) { identical(next, entering(self, word.bytes[@typed.size..])) }
  claim if result is not none { can_enter(self, word.bytes[@typed.size..]) }

  if @outcome != :playing { return none }
  @after(try word.strip_prefix(@typed))
}

// The rest of this file serves the claims above, and is never run.

// The letters that had been typed are still there, or else they've been played as a word.
spec fn keeps_letters(before: Game, after: Game) -> Bool {
  if after.turns == before.turns { return after.typed.starts_with(before.typed) }
  after.turns.size > before.turns.size
    and after.turns.starts_with(before.turns)
    and after.turns[before.turns.size].word.starts_with(before.typed)
}

spec fn place_after(start: Cell, trail: [Step], steps: Int) -> Cell {
  require 0 <= steps <= trail.size

  if steps == 0 { start } else { trail[steps - 1].to }
}

spec fn walked(from: Cell, goal: Cell, steps: Int) -> Cell {
  if steps <= 0 { from } else { step_toward(walked(from, goal, steps - 1), goal) }
}

// Two games with the same letters and the same record give the same guess, wherever the fox stands
// and whatever words the player has.
pub proof fn judges_only_letters_and_record(one: Game, other: Game) {
  claim if one.typed == other.typed and one.record == other.record { one.guess() == other.guess() }
}
