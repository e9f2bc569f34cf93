// Offers the head of department the sample, for as long as the register is empty.
import ../../src/sample
import ./layout { Field }

pub view SampleForm() {
  live can_load = Server.sample.can_load()

  if @can_load != true { return }
  <form class="card sample" on.submit={await Server.sample.load(form)}>
    <h2>"Or try it with a sample department"</h2>
    <p>
      "This adds eight lessons, six classes and seven weeks of history. Its teachers sign in as "
      <b>"ruth@example.com"</b>", "
      <b>"dev@example.com"</b>
      " and "
      <b>"moira@example.com"</b>"."
    </p>
    <Field
      label="Password for the sample teachers"
      name="password"
      type="password"
      required
      autocomplete="new-password"
    />
    <p class="muted">
      "Revisions are never deleted, so don't load it into a register that you mean to keep."
    </p>
    <button>"Load the sample"</button>
  </form>
}
