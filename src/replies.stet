// Carrying out a request from staff, between two rounds.
import tasks
import ./answers { Question }
import ./changes { Refusal }
import ./context { Context }
import ./observer { Observer }
import ./requests { Request }
import ./restores
import ./schedule { Schedule }

// It isn't canceled halfway, so a signal leaves no change or restore unfinished.
pub fn reply(
  context: Context,
  edit observer: Observer,
  schedule: Schedule,
  request: Request,
  edit memo: answers.Memo?,
) -> List<Text> {
  // Part of a catalog would show glyphs as unused that aren't.
  claim if observer.may_have_missed_changes {
    answers.answer never called and changes.make never called and restores.make never called
  }

  tasks.uncanceled(forever, () => {
    // The catalog may lack the round's last move, such as a deletion that was undone.
    if request is not :question(_) { _ = observer.catch_up(context.store) }
    if observer.may_have_missed_changes {
      return request.reply_if_suspended("the store is being rescanned")
    }

    line = match request {
      :question(question) => return answer(context, observer, schedule, question, edit memo)
      :change(change) =>
        changes.make(context.store, observer.catalog, change, context.policy.drafts_since())
      :restore(path) => restores.make(context.store, edit observer, path)
    }

    [line]
  }) catch Refusal { reason } {
    answers.refusal(reason)
  }
}

fn answer(
  context: Context,
  observer: Observer,
  schedule: Schedule,
  question: Question,
  edit memo: answers.Memo?,
) -> List<Text> {
  terms = answers.Terms {
    now: context.clock.earliest(),
    grace: context.policy.grace,
    drafts_since: context.policy.drafts_since(),
    hold_over: context.policy.hold_over,
  }

  lines = answers.answer(observer.catalog, observer.absences, question, terms, edit memo)
  if question is :status { lines + [schedule.status_line()] } else { lines }
}
