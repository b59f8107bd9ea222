// The rules, in full.
import widgets/dialog

pub view Help(on.close) {
  <dialog.Dialog class="help" aria-label="How to play" on.close={on.close()}>
    <h2 tabindex="-1" autofocus>"How to play"</h2>
    <p>
      "You're a plover, and a fox is near your nest. Feign a broken wing by starting one word and "
      "finishing another. You win if he's in the green dunes when you finish one of your words."
    </p>
    <p class="example">
      <span><b class="lured">"CARP"</b><small>"4 steps toward CARP"</small></span>
      <span><b>"ET"</b><small>"2 steps back"</small></span>
    </p>
    <ul>
      <li>
        <strong>"He takes a step for each letter, "</strong>
        "toward a stone whose word begins with what you've typed. If he believes in none, he steps "
        "toward your eggs."
      </li>
      <li>
        <strong>"He learns. "</strong>
        "A stone that fools him gets a letter scratched out, and he ignores it until you've typed "
        "past its scratches."
      </li>
      <li>
        <strong>"If several stones fit, "</strong>
        "he picks the least scratched, then the shortest, then the first in the alphabet."
      </li>
      <li>
        <strong>"There's no backspace. "</strong>
        "Enter or Space ends a word. If it's unfinished or not on your list, he gets a free move: "
        "he wins back any ground that the word cost him, and one step more."
      </li>
    </ul>
    <p>
      "You can use a word as often as you like. If you've tabbed to a button, Escape takes you back "
      "to your word."
    </p>
    <button class="primary" on.click={on.close()}>"Back to the beach"</button>
  </dialog.Dialog>
}
