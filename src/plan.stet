// What goes on each page: the figures, and the arrows between them. It doesn't say where on the
// page.
import ./crossing { Crossing }
import ./network { Call }

pub data Tab {
  number: Int,
  partner: Size,      // the other tab's position among the plan's figures
  far_service: Size,  // the service that the other tab is joined to
}

pub type Role = home(Size) | reference(Size) | tab(Tab)

pub data Figure { page: Size, role: Role }

// What tells a figure from the others on its page, in this atlas and in the next.
pub type Mark = home(Size) | reference(Size) | tab(number: Int)

// Both ends are positions among the plan's figures.
pub data Arrow { from: Size, to: Size }

pub type Drawing =
  | whole(Arrow)
  | cut(leaving: Arrow, arriving: Arrow)  // from the caller to a tab, and from its partner onward

pub data Plan {
  figures: List<Figure>,    // The services' homes come first, in order.
  drawings: List<Drawing>,  // for each call
}

// The service whose name a figure shows.
pub fn Figure.service(self) -> Size {
  match @role {
    :home(service) | :reference(service) => service
    :tab(tab) => tab.far_service
  }
}

pub fn Figure.mark(self) -> Mark {
  match @role {
    :home(service) => :home(service)
    :reference(service) => :reference(service)
    :tab(tab) => :tab(tab.number)
  }
}

// Service n's home is figure n, and no other figure is a home.
spec fn has_one_home_each(figures: [Figure], service_count: Int) -> Bool {
  figures.size >= service_count and every at, figure in figures {
    if at < service_count {
      figure.role is :home(service) and service == at
    } else {
      figure.role is not :home(_)
    }
  }
}

// Each tab has a partner on another page, which has its number and has it as a partner in turn.
spec fn are_tabs_paired(figures: [Figure]) -> Bool {
  every at, figure in figures {
    if figure.role is :tab(tab) {
      tab.partner < figures.size
        and figures[tab.partner].page != figure.page
        and figures[tab.partner].role is :tab(other)
        and other.partner == at
        and other.number == tab.number
    }
  }
}

spec fn are_tab_numbers_unique(figures: [Figure]) -> Bool {
  every a in 0..figures.size {
    every b in 0..figures.size {
      if figures[a].role is :tab(one)
          and figures[b].role is :tab(other)
          and one.number == other.number {
        b == a or b == one.partner
      }
    }
  }
}

// The arrow stays on one page, and runs from a figure with the caller's name to one with the
// callee's.
spec fn shows(figures: [Figure], arrow: Arrow, call: Call) -> Bool {
  arrow.from < figures.size
    and arrow.to < figures.size
    and figures[arrow.from].page == figures[arrow.to].page
    and figures[arrow.from].service() == call.caller
    and figures[arrow.to].service() == call.callee
}

// A whole arrow touches no tab, and has a home at one end at least. A cut one leads from the
// caller's home to a tab, and from that tab's partner to the callee's home.
spec fn can_follow(figures: [Figure], drawing: Drawing, call: Call) -> Bool {
  match drawing {
    :whole(arrow) => shows(figures, arrow, call)
      and figures[arrow.from].role is not :tab(_)
      and figures[arrow.to].role is not :tab(_)
      and (arrow.from == call.caller or arrow.to == call.callee)
    :cut(leaving, arriving) => shows(figures, leaving, call)
      and shows(figures, arriving, call)
      and leaving.from == call.caller
      and arriving.to == call.callee
      and figures[leaving.to].role is :tab(tab)
      and tab.partner == arriving.from
  }
}

// A service is repeated at most once on a page, and never on its home page.
spec fn are_references_apart(figures: [Figure]) -> Bool {
  every at, figure in figures {
    if figure.role is :reference(service) {
      service < figures.size
        and figures[service].page != figure.page
        and every earlier in 0..at { figures[earlier] != figure }
    }
  }
}

spec fn Drawing.touches(self, figure: Int) -> Bool {
  match self {
    :whole(arrow) => figure == arrow.from or figure == arrow.to
    :cut(leaving, arriving) => figure == leaving.to or figure == arriving.from
  }
}

// Every tab and every reference is there for a call.
spec fn has_no_strays(figures: [Figure], service_count: Int, drawings: [Drawing]) -> Bool {
  every figure in service_count..figures.size {
    any drawing in drawings { drawing.touches(figure) }
  }
}

pub spec fn is_sound(plan: Plan, service_count: Int, calls: [Call]) -> Bool {
  has_one_home_each(plan.figures, service_count)
    and are_tabs_paired(plan.figures)
    and are_tab_numbers_unique(plan.figures)
    and are_references_apart(plan.figures)
    and has_no_strays(plan.figures, service_count, plan.drawings)
    and plan.drawings.size == calls.size
    and every at, call in calls { can_follow(plan.figures, plan.drawings[at], call) }
}

// A call within a page runs from home to home. Any other is drawn as its crossing says.
pub spec fn is_drawn_as(
  figures: [Figure],
  drawing: Drawing,
  call: Call,
  crossing: Crossing,
) -> Bool {
  if figures[call.caller].page == figures[call.callee].page {
    return drawing is :whole(arrow) and arrow.from == call.caller and arrow.to == call.callee
  }

  match crossing {
    :tabs => drawing is :cut(_, _)
    :repeat_callee => drawing is :whole(arrow) and arrow.from == call.caller
    :repeat_caller => drawing is :whole(arrow) and arrow.to == call.callee
  }
}

// A cut call has the number that's kept for it, if there is one.
pub spec fn keeps_number(figures: [Figure], drawing: Drawing, kept: Int?) -> Bool {
  if drawing is :cut(leaving, _) and kept is some(position) {
    figures.get(leaving.to)?.role is some(:tab(tab)) and tab.number == position + 1
  }
}

pub spec fn keeps_numbers(plan: Plan, numbered: [Size?]) -> Bool {
  every at, drawing in plan.drawings { keeps_number(plan.figures, drawing, numbered.find(at)) }
}

// A page has one reference to a service, however many arrows it has.
fn reference_to(edit figures: List<Figure>, service: Size, page: Size) -> Size {
  wanted = Figure { page, role: :reference(service) }
  if figures.find(wanted) is some(at) { return at }
  figures.push(wanted)
  figures.size - 1
}

fn add_tabs(edit figures: List<Figure>, call: Call, number: Int) -> Drawing {
  first = figures.size
  second = first + 1
  leaving = Tab { number, partner: second, far_service: call.callee }
  arriving = Tab { number, partner: first, far_service: call.caller }
  figures.push(Figure { page: figures[call.caller].page, role: :tab(leaving) })
  figures.push(Figure { page: figures[call.callee].page, role: :tab(arriving) })
  :cut(Arrow { from: call.caller, to: first }, Arrow { from: second, to: call.callee })
}

// `homes` has each service's page. `numbered` has the call that each tab number from 1 up is kept
// for, if any. Other tabs are numbered from there on, in the order of the calls.
pub fn Plan.new(
  homes: [Size],
  calls: [Call],
  crossings: [Crossing],
  numbered: [Size?] = [],
) -> Plan {
  require crossings.size == calls.size
  claim is_sound(result, homes.size, calls)
  claim keeps_numbers(result, numbered)
  claim every service, page in homes { result.figures[service].page == page }
  claim every at, call in calls {
    is_drawn_as(result.figures, result.drawings[at], call, crossings[at])
  }

  var figures = List.filled_by(homes.size, at => Figure { page: homes[at], role: :home(at) })
  var drawings = List<Drawing>(), highest = numbered.size
  for at, call in calls {
    invariant every figure in figures {
      if figure.role is :tab(tab) {
        tab.number <= highest
          and if tab.number <= numbered.size {
            numbered.get(tab.number - 1) is some(some(earlier)) and earlier < at
          }
      }
    }

    invariant drawings.size == at
    invariant every done in 0..at { keeps_number(figures, drawings[done], numbered.find(done)) }
    invariant every done in 0..at { can_follow(figures, drawings[done], calls[done]) }
    invariant every done in 0..at {
      is_drawn_as(figures, drawings[done], calls[done], crossings[done])
    }

    caller_page = homes[call.caller]
    callee_page = homes[call.callee]
    drawing: Drawing = if caller_page == callee_page {
      :whole(Arrow { from: call.caller, to: call.callee })
    } else {
      match crossings[at] {
        :repeat_callee => :whole(Arrow {
          from: call.caller,
          to: reference_to(edit figures, call.callee, caller_page),
        })
        :repeat_caller => :whole(Arrow {
          from: reference_to(edit figures, call.caller, callee_page),
          to: call.callee,
        })
        :tabs => if numbered.find(at) is some(kept) {
          add_tabs(edit figures, call, kept + 1)
        } else {
          highest += 1
          add_tabs(edit figures, call, highest)
        }
      }
    }

    drawings.push(drawing)
  }

  Plan { figures, drawings }
}

pub fn Plan.arrows(self) -> List<Arrow> {
  var arrows = List<Arrow>()
  for drawing in @drawings {
    match drawing {
      :whole(arrow) => arrows.push(arrow)
      :cut(leaving, arriving) => arrows.extend([leaving, arriving])
    }
  }

  arrows
}

// The service that each of a page's figures names.
pub fn Plan.shown_on(self, page: Size) -> List<Size> {
  @figures.filter(figure => figure.page == page).map(figure => figure.service())
}

// The width of the longest start of a tab's caption on this page, such as "#120 p48".
pub fn Plan.tab_width(self, page: Size) -> Int {
  widths = @figures.filter_map(figure => {
    :tab(tab) = figure.role else return none
    if figure.page == page { "#{tab.number} p{@figures[tab.partner].page + 1}".size } else { none }
  })

  widths.max() else 0
}

// Names a page by the few services with the most arrows on it.
pub fn Plan.main_services(self, page: Size, names: [Text]) -> List<Size> {
  var arrow_counts = List.filled(@figures.size, 0)
  for arrow in @arrows() {
    arrow_counts[arrow.from] += 1
    arrow_counts[arrow.to] += 1
  }

  homes = List.filled_by(names.size, home => Size(home)).filter(home => @figures[home].page == page)
  homes.sorted_by(home => (-arrow_counts[home], names[home][..])).first_items(3)
}
