// One fix: its target, its action and its amount.
import icons { Icon }
import widgets/combobox
import ../drawing/amount_entry { AmountEntry }
import ../drawing/target_search { label, search }
import ../rules/fixes { Action, Fix, count_skipped }
import ../rules/targets { Target }
import ../state/fixing
import ../state/session
import ./name { Name }

pub view FixRow(id: Int, name: Str, fix: Fix) {
  live is_there = fix.target.is_in(session.recording.catalog.assets)

  <li class="fix" class.absent={not @is_there}>
    <TargetField
      name={name}
      target={fix.target}
      on.pick={fixing.change(id, Fix { ..fix, target: value })}
    />
    <select
      aria-label="Action of {name}"
      value={fix.action}
      on.change={fixing.change(id, Fix { ..fix, action: value })}
    >
      for choice in Action.all { <option value={choice.name}>{choice.label}</option> }
    </select>
    if fix.action == :skip {
      <SkipCount target={fix.target}/>
    } else {
      <AmountField id={id} name={name} fix={fix} can_fit={@is_there}/>
    }
    <button class="ghost icon small" aria-label="Remove {name}" on.click={fixing.remove(id)}>
      <Icon name={icons.x}/>
    </button>
    if not @is_there {
      <p class="remark no-target">"This target isn't in the recording, so the fix does nothing."</p>
    }
  </li>
}

// The field empties for a search, and goes back to the target unless another is picked.
view TargetField(name: Str, target: Target, on.pick: Target) {
  var typed: Text? = none
  live matches = search(fixing.offers, @typed else "")

  <div class="target-field" class.searching={@typed is not none}>
    <combobox.Combobox
      class="target"
      aria-label="Target of {name}"
      title={label(target)}
      text={@typed else label(target)}
      options={@matches.listed}
      mode={:auto_highlight}
      popup_class="targets"
      popup_label="Targets"
      on.focus={@typed = ""}
      on.blur={@typed = none}
      on.input={@typed = value}
      on.pick={
        @typed = none
        on.pick(value.target)
      }
    >
      view heading(_, index) {
        if index == 0 and @matches.left_out > 0 {
          <p class="left-out">"Type to search these and {@matches.left_out.with_commas()} more."</p>
        }
      }
      view row(offer) {
        <span class="target-name"><Name name={label(offer.target)}/></span>
        <span class="target-count">{offer.arrivals.with_noun("arrival", "arrivals")}</span>
      }
    </combobox.Combobox>

    // A field can only cut the end of its text, so the label is drawn over it.
    if (@typed else "").is_empty() {
      <span class="target-label" aria-hidden="true"><Name name={label(target)}/></span>
    }
  </div>
}

view SkipCount(target: Target) {
  live count = count_skipped(session.recording.catalog, target)

  <span class="skips">"Skips {@count.with_noun("asset", "assets")}"</span>
}

// A fix with no target can't be fitted, or it would lose the amount that suits another route.
view AmountField(id: Int, name: Str, fix: Fix, can_fit: Bool) {
  var entry = AmountEntry(fix.amount)

  <span class="amount">
    <input
      inputmode="numeric"
      autocomplete="off"
      aria-label="Amount of {name}"
      aria-invalid={@entry.is_bad()}
      value={@entry.text}
      on.input={
        @entry.type_in(value)
        fixing.change(id, Fix { ..fix, amount: @entry.amount })
      }
      on.change={@entry.settle()}
    />
    "ms"
  </span>
  if fix.action == :sooner {
    // This keeps the button's place, so that the fixes line up.
    <span class="fit"></span>
  } else {
    <button
      class="small fit"
      aria-label="Fit the budget with {name}"
      disabled={not can_fit}
      on.click={@entry = AmountEntry(fixing.fit_budget(id) else return)}
    >
      "Fit the budget"
    </button>
  }
  if fixing.unfit_id == id {
    <p class="remark unfit" role="alert">"Even 0 ms is over the budget, so nothing was changed."</p>
  }
  if @entry.is_bad() {
    <p class="remark bad-amount" role="alert">
      "An amount is whole milliseconds, from 0. Still using {fix.amount.with_commas()} ms."
    </p>
  }
}
