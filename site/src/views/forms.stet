// The parts that keep a form from losing anyone's work.
import router
import widgets/dialog { AlertDialog }

// Undo can't bring back what's typed in a form. So a stray click outside does nothing, and Escape
// or a reload asks first.
pub view FormDialog(is_changed: Bool, on.save, on.dismiss, children: view(), ...AlertDialog) {
  task guard_typing {
    run while is_changed

    await router.ask_before_leaving("Leave without saving?")
  }

  action escape() {
    skip if running

    if not is_changed
        or await dialog.confirm(
          "Discard your changes?",
          accept: "Discard",
          decline: "Keep editing",
          is_destructive: true,
        ) {
      await on.dismiss()
    }
  }

  <AlertDialog on.close={escape()} ...>
    <form on.submit={on.save()}>children()</form>
  </AlertDialog>
}

// It names what would be replaced, since a deleted thing's id may have gone to something new.
pub view OutdatedWarning(noun: Str, name_now: Text?) {
  <p class="alert warning" role="alert">
    if name_now is some(name) {
      "Another tab has changed this {noun}. Saving will replace its “{name}”."
    } else {
      "Another tab has deleted this {noun}. Saving will bring it back."
    }
  </p>
}
