// The sequence in writing. Typing here redraws the diagram, and editing the diagram rewrites this.
import ../rules/notation
import ../work

pub view NotationField() {
  // What has been typed and not yet accepted.
  var draft: Text? = none
  var complaint = ""

  live written = notation.write(work.sequence)

  fn discard() {
    @draft = none
    @complaint = ""
  }

  fn accept() {
    text = @draft else return
    typed = notation.read(text, work.sequence.tools()) catch mistake {
      @complaint = mistake.message()
      return
    }

    discard()
    work.change_to(typed)
  }

  // A draft was meant for the sequence that it was typed over.
  task follow_the_diagram {
    restart on @written

    discard()
  }

  <form on.submit={accept()}>
    <input
      aria-label="Sequence"
      aria-invalid={not @complaint.is_empty()}
      aria-describedby="complaint"
      autocomplete="off"
      autocapitalize="characters"
      spellcheck="false"
      value={@draft else @written}
      on.input={
        @draft = value
        @complaint = ""
      }
      on.blur={accept()}
      on.keydown.escape={discard()}
    />
    <p id="complaint" role="alert">{@complaint}</p>
  </form>
}
