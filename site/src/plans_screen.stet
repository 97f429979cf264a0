// Someone's saved plans, and one of them in full.
import locale
import router
import widgets/dialog
import ../../src/plans { Health, ListedPlan }
import ./chain { Chain }
import ./finder_screen { finder_address }
import ./layout { Shell }
import ./printing { PrintButton }

view PlansScreen() at "/plans" in Shell {
  live listed = await Server.plans.list()

  <title>"Your plans"</title>
  <hgroup>
    <h1>"Your plans"</h1>
    <p>"Chains that you've saved, checked against the entries as they are today."</p>
  </hgroup>
  if @listed.is_empty() {
    <p class="empty">"You have no plans yet. " <a href="/">"Find a chain"</a> ", and save it."</p>
  }
  <ul class="list">
    for plan in @listed {
      <li>
        <div><a href="/plans/{plan.id}">{plan.title}</a> <small>{aim(plan)}</small></div>
        <HealthBadge health={plan.health}/>
      </li>
    }
  </ul>
}

view PlanScreen(id: Text) at "/plans/{id}" in Shell {
  live shown = await Server.plans.one(id)
  live plan = @shown.plan

  <title>{@plan.title}</title>
  <header>
    <hgroup>
      <h1>{@plan.title}</h1>
      <p>"{aim(@plan)}. Saved {locale.date_time(@plan.saved_at)}."</p>
    </hgroup>
    <div class="row screen-only">
      <HealthBadge health={@plan.health}/>
      if @shown.chain is not none {
        <PrintButton/>
      }
      <button
        on.click={
          if await dialog.confirm("Delete this plan?", accept: "Delete it", is_destructive: true) {
            await Server.plans.delete(id)
            router.replace("/plans")
          }
        }
      >
        "Delete"
      </button>
    </div>
  </header>
  if @shown.chain is some(chain) {
    <Chain chain={chain} must_keep={@plan.question.must_keep}/>
  } else {
    <div class="empty">
      <h2>"Don't rely on this plan"</h2>
      <p>
        if @plan.health == :broken {
          "One of its entries is no longer confirmed as it was, or a feature that you need is now "
          "disputed. No other chain does the job."
        } else {
          "One of its entries has changed since you saved it, a feature that you need is now "
          "disputed, or there's a shorter chain."
        }
      </p>
      <a class="button primary" href={finder_address(@plan.question)}>"See today's answer"</a>
    </div>
  }
}

view HealthBadge(health: Health) {
  match health {
    :holds => <span class="badge success">"Still holds"</span>
    :replaced => <span class="badge warning">"Chain has changed"</span>
    :broken => <span class="badge danger">"No chain now"</span>
  }
}

fn aim(plan: ListedPlan) -> Text {
  keeping = if plan.must_keep.is_empty() { "" } else { ", keeping {plan.must_keep.join(", ")}" }
  "{plan.from} → {plan.to}{keeping}"
}
