// What a burst would cost in each section, to show where another valve or pipe would help most.
import ./network { Network }
import ./plan { plan_for }
import ./report { people_in }
import ./sections { Section, sections_of }
import ./supply { dry_neighborhoods }

pub table Risk | label: Str {
  nobody       | "Nobody"
  low          | "Under 5%"
  medium       | "5 to 15%"
  high         | "15% or more"
  unstoppable  | "Can't isolate"
}

// `people` leaves out those who are dry now, even without a burst.
pub data Exposure { section: Section, closing: List<Int>, people: Int, risk: Risk }

// Every section, with the worst first. A burst has the same plan anywhere in one section.
pub fn survey(network: Network) -> List<Exposure> {
  dry_now = people_in(network, dry_neighborhoods(network, network.shut_valves()))
  supplied = network.places.sum(place => Int(place.people())) - dry_now

  sections = sections_of(network, List.filled_by(network.pipes.size, pipe => pipe))
  sections
    .map(section => {
      plan = plan_for(network, network.pipes[section.pipes[0]])
      people = people_in(network, plan.dry) - dry_now
      risk = if plan.unstoppable is none { risk_of(people, supplied) } else { :unstoppable }
      Exposure { section, closing: plan.closing, people, risk }
    })
    .sorted_by(exposure => (-Int(exposure.risk), -exposure.people))
}

fn risk_of(people: Int, supplied: Int) -> Risk {
  if people == 0 { return :nobody }
  if people * 100 < supplied * 5 { return :low }
  if people * 100 < supplied * 15 { :medium } else { :high }
}
