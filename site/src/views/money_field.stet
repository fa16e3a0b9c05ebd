// The field for an amount of money, which the forms for bids, sales and loans share.
import ../rules/refusal { Refusal }

// `size` is for a browser that can't fit a field to what's in it.
pub view MoneyField(label: Str, edit amount: Int?) {
  <label>
    {label}
    <span class="input">
      "$" <input aria-label={label} inputmode="numeric" size="6" value={edit @amount}/> "k"
    </span>
  </label>
}

// Why what's in a field can't be used, if it isn't a whole number or the rules would refuse it.
pub fn problem_with(amount: Int?, check: fn(Int) fails Refusal) -> Text? {
  whole = amount else return "Enter a whole number of thousands."
  check(whole) catch refusal { return refusal.message }
  none
}
