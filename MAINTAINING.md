# Maintaining switchpoints
README.md is for users, and says what's proved and what's tested. NOTES.md has the rules that a change has to keep.

## Where things are
switchpoints.stet has the public names, and the two entry points with the claims that users rely on. The two searches are laid out alike.

| | `explore` | `survey` |
|-|-|-|
| What the optimizer says, and how it can contradict itself | explore_answer.stet | survey_answer.stet |
| The loop that asks it | explore_search.stet | survey_search.stet |
| The ranges and the safest plan | explore_report.stet | survey_report.stet |

- Both use plan.stet, cost.stet, refusal.stet and regret.stet. Their arithmetic is in fraction.stet and divisor.stet, and ratio.stet has the numbers that claims are written in.
- Only `survey` uses the rest. knowledge.stet keeps its answers, in two of envelope.stet's envelopes. questions.stet picks the next rate from those and settings.stet's `Settings`, and multiple.stet rounds it. doubt.stet states that rule for the claims.
- proofs/ has the lemmas, and the saved proofs in proofs/found/. proved.stet calls both searches with an unknown optimizer, so that their claims are proved for any.

## Tests
- x.tests tests x.stet, and helpers.tests has the optimizers that tests share.
- tests/ has whole searches. Most write out each question and number, by way of survey_runs.tests.
- tests/model/ has a slow model of each search, and tests/worlds.tests generates the inputs on which the two `_against_model` suites compare them. Never let a model or a spec function share code with what it checks.
- examples/ has the code that README.md shows. Change both together, or `stet test` fails.

## Checking a change
Run `stet prove --thorough`, and then `stet test --thorough --scripts`. Commit any change to proofs/found/.

Then run `sh slow/importer.sh` and `sh slow/strict_importer.sh` from this folder. The first proves and runs the README's programs in a new project, and the second relies on the claims under `must not panic`. Each takes minutes, so `stet test` leaves them out.
