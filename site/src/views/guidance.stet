// How to play.
import ../art/clerk { Hatch }
import ../correction { fee }
import ../staffing { Level }

fn full_fee(level: Level) -> u8 { fee(level, false) }

pub view Guidance() {
  <div class="guidance">
    <figure><Hatch/></figure>
    <p class="aim">
      "Get a goose permit for each of your three clients, in as few forms as you can."
    </p>
    <ol>
      <li>
        <strong>"Submit a form. "</strong>
        "It visits the desks in a fixed, secret order, and comes back with the stamp of the first that objects. You will not be told why."
      </li>
      <li>
        <strong>"Change something, and try again. "</strong>
        "An objecting desk reads its own field and at most one other. Hats might dislike a crown, but only with cake or apples."
      </li>
      <li>
        <strong>"Find the exceptions. "</strong>
        "Some desks never stamp. They read one or two fields, and quietly wave certain forms past the next one, two or three desks, which then never see them."
      </li>
      <li>
        <strong>"Serve your clients. "</strong>
        "Each has answers that they won't change. All can be approved, but the last two will have to be waved past something."
      </li>
      <li>
        <strong>"If you're stuck, buy a correction. "</strong>
        "On a client's returned form, the clerk changes one answer towards approval, and counts the rest. His fee is added to your score: {full_fee(:parish)} forms at a Parish Office, {full_fee(:town)} at a Town Hall and {full_fee(:ministry)} at a Ministry. It's halved if your map explains every stamp."
      </li>
    </ol>
  </div>
}
