// How the fox thinks. This file knows nothing of the player's word list or of where anything lies,
// so he can only judge the letters typed so far and his record of earlier tricks.

// What he knows about one stone: the word on it, and how many times it has fooled him.
pub data Memory { word: Text, tricks: Size = 0 }

// Each trick makes him wait for one more letter before he'll believe in a stone.
pub fn Memory.is_tempting(self, typed: Str) -> Bool {
  claim result == (@word.starts_with(typed) and typed.size >= @tricks + 1)

  typed.size > @tricks and @word.starts_with(typed)
}

// He prefers the stone that has fooled him least, and then the one that's nearest to being spelled
// out. The alphabet settles a tie.
fn Memory.is_likelier_than(self, other: Memory) -> Bool {
  if @tricks != other.tricks { return @tricks < other.tricks }
  if @word.size != other.word.size { return @word.size < other.word.size }
  @word < other.word
}

// The position in his record of the stone that he thinks is being spelled, if there is one.
pub fn guess(record: [Memory], typed: Str) -> Int? {
  claim (result is none) == (every memory in record { not memory.is_tempting(typed) })
  claim if result is some(best) { 0 <= best < record.size and record[best].is_tempting(typed) }
  claim if result is some(best) {
    every rival in record {
      if rival.is_tempting(typed) {
        (record[best].tricks, record[best].word.size, record[best].word)
          <= (rival.tricks, rival.word.size, rival.word)
      }
    }
  }

  var found: Int? = none
  for i, memory in record {
    if not memory.is_tempting(typed) { continue }
    if found is some(best) and not memory.is_likelier_than(record[best]) { continue }
    found = i
  }

  found
}

// What he guesses after each letter of a word.
pub fn guesses(record: [Memory], word: Str) -> List<Int?> {
  claim result.size == word.size
  claim every i in 0..word.size { result[i] == guess(record, word.first_bytes(i + 1)) }

  List.filled_by(word.size, i => guess(record, word.first_bytes(i + 1)))
}

// His record once a word is over. A stone has fooled him if he ran toward it during the word, and
// the word turned out to be something else.
pub fn learn(record: [Memory], typed: Str) -> List<Memory> {
  claim result.size == record.size
  claim every i, before in record {
    was_fooled = guesses(record, typed).has(i) and before.word != typed
    result[i].word == before.word
      and result[i].tricks == before.tricks + (if was_fooled { 1 } else { 0 })
  }

  chased = guesses(record, typed)
  var wiser: List<Memory> = copy record
  for i in 0..wiser.size {
    if chased.has(i) and wiser[i].word != typed { wiser[i].tricks += 1 }
  }

  wiser
}

// The player can count on a lure: he never leaves a stone while the letters still fit it.
pub proof fn stays_with_a_stone_that_fits(record: [Memory], typed: Str, longer: Str) {
  require longer.starts_with(typed)
  claim if guess(record, typed) is some(first) and record[first].word.starts_with(longer) {
    guess(record, longer) is some(next) and record[next].word == record[first].word
  }
}
