// The dialog that every form is in. What's typed there can't be brought back by Undo, so a stray
// click outside does nothing, and Escape or a reload asks first.
import router
import widgets/dialog { AlertDialog }

pub view FormDialog(is_changed: Bool, on.save, on.dismiss, children: view(), ...AlertDialog) {
  task guard_typing {
    run while is_changed

    await router.ask_before_leaving("Leave without saving?")
  }

  action escape() {
    skip if running

    if not is_changed
        or await dialog.confirm(
          "Discard your changes?",
          accept: "Discard",
          decline: "Keep editing",
          is_destructive: true,
        ) {
      await on.dismiss()
    }
  }

  <AlertDialog on.close={escape()} ...>
    <form on.submit={on.save()}>children()</form>
  </AlertDialog>
}
