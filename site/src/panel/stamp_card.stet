// A line's three stamps, and what each one takes.
import icons { Icon }
import ../stamps { Stamp, Targets }

pub view StampCard(targets: Targets, earned: [Stamp]) {
  <ul aria-label="Stamps">
    for stamp in Stamp.all {
      <li class="stamp" class.earned={earned.has(stamp)}>
        <Seal stamp={stamp} is_earned={earned.has(stamp)}/>
        <div>
          <b>{stamp.title}</b>
          <small>{condition(stamp, targets)}</small>
          if earned.has(stamp) { <span class="sr-only">"Earned"</span> }
        </div>
      </li>
    }
  </ul>
}

fn condition(stamp: Stamp, targets: Targets) -> Text {
  match stamp {
    :arrived => "Reach the valley"
    :express => "Lay just {targets.fewest_words} words"
    :all_aboard => "Stop for {targets.passengers} people"
  }
}

pub view Seal(stamp: Stamp, is_earned: Bool) {
  <span class="seal" class.inked={is_earned}>
    match stamp {
      :arrived => <Icon name={icons.flag}/>
      :express => <Icon name={icons.zap}/>
      :all_aboard => <Icon name={icons.users}/>
    }
  </span>
}
