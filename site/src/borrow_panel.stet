// The part of a volume's screen that shows when its copies are free, and books one.
import locale
import router
import time { Date }
import widgets/toasts
import ../../share/days { Days }
import ../../share/policy { max_loan_weeks, usual_loan_days }
import ../../share/shelf { next_free_days }
import ../../src/booking { Availability }
import ../../src/catalog { Listing }
import ../../src/projects { Summary }
import ../../src/requests { DayCount }
import ./layout { Field }
import ./request_dialog { RequestDialog }
import ./timeline { CopyTracks, Timeline, window_for }
import ./wording { describe_days }

pub view BorrowPanel(listing: Listing, availability: Availability, own_projects: List<Summary>) {
  var first: Date? = availability.today
  var last: Date? = availability.today.plus_days(usual_loan_days - 1)
  var chosen_id: Text? = likeliest_first(own_projects, listing).first()?.id
  var is_asking = false
  live choices = likeliest_first(own_projects, listing)

  // If she had no project when this opened, it's the first that she begins. Only she changes it.
  live project_id = @chosen_id else (own_projects.last()?.id else "")
  live may_book = not listing.is_sealed and not own_projects.is_empty()
  live wanted = if @may_book and @first is some(first) and @last is some(last) {
    Days.between(first, last)
  } else {
    none
  }

  live window = window_for(availability.today, @wanted)

  action book(id: Text) {
    skip if running

    (some(from), some(until)) = (@first, @last) else return
    _ = await Server.booking.book(listing.number, id, from, until)
    toasts.show("Booked. Collect it at the desk from {locale.date(from)}.", kind: :success)
    router.push("/projects/{id}")
  }

  <section class="ruled">
    <header><h2>"Copies"</h2></header>
    <Timeline window={@window}>
      <CopyTracks
        volume_number={listing.number}
        shelf={availability.shelf}
        window={@window}
        wanted={@wanted}
        own={availability.own}
      />
    </Timeline>
    if listing.is_sealed {
      <Caution listing={listing} own_projects={own_projects}/>
    } else if own_projects.is_empty() {
      <p class="note">
        <b>"Note"</b>"To borrow this, first " <a href="/projects">"begin a project"</a> "."
      </p>
    } else {
      // allow(unchecked-edit): the dates are only suggestions, and nothing is replaced.
      <form class="card borrow" on.submit={book(@project_id)}>
        <div class="fields">
          <label>
            "For the project"
            <select value={@project_id} on.change={@chosen_id = value}>
              for project in @choices {
                <option value={project.id}>{project.name}</option>
              }
            </select>
          </label>
          <Field label="First day" type="date" value={edit @first} required/>
          <Field label="Last day" type="date" value={edit @last} required/>
          <button class="primary">"Book a copy"</button>
        </div>
        if @wanted is some(days) and days.first >= availability.today {
          <Verdict
            availability={availability}
            days={days}
            on.choose={(@first, @last) = (value.first, value.last)}
            on.wait={@is_asking = true}
          />
        }
      </form>
    }
  </section>
  if @is_asking and @wanted is some(days) and DayCount.of(days.count()) is some(day_count) {
    <RequestDialog
      project_id={@project_id}
      asked={:volume(listing.number, day_count)}
      titles={[listing.title]}
      first={days.first}
      today={availability.today}
      on.close={@is_asking = false}
    />
  }
}

fn likeliest_first(own_projects: [Summary], listing: Listing) -> List<Summary> {
  own_projects.sorted_by(project => {
    has_work = listing.parts.any(part => part.work_id == project.work_id)
    (not has_work, listing.tool_for != project.work.language)
  })
}

view Verdict(availability: Availability, days: Days, on.choose: Days, on.wait) {
  <p class="row" role="status">
    if availability.shelf.free_copy(days) is not none {
      <span class="muted">
        "A copy is free for those {days.count().with_noun("day", "days")}. A loan can last up to {max_loan_weeks} weeks."
      </span>
    } else {
      <span class="danger">"Every copy is taken for some of those days."</span>
      if next_free_days([availability.shelf], days, availability.today) is some(free) {
        <button type="button" class="link" on.click={on.choose(free)}>
          "Try {describe_days(free)}"
        </button>
      }
      if DayCount.of(days.count()) is not none {
        <button type="button" class="link" on.click={on.wait()}>"Wait in line"</button>
      }
    }
  </p>
}

view Caution(listing: Listing, own_projects: List<Summary>) {
  live sealing = own_projects.filter(project => {
    project.lifted is none
      and listing.parts.any(
        it => it.is_sealed and it.work_id == project.work_id and it.language == project.language
      )
  })

  <div class="card taped stack">
    <h2>"Caution: sealed for you"</h2>
    for project in @sealing {
      <p>
        "It has "
        <cite>{project.work.title}</cite>
        " in {project.language.label()}, so it’s held back until you lift the seal on "
        <a href="/projects/{project.id}">{project.name}</a> "."
      </p>
    }
  </div>
}
