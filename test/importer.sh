#!/bin/sh
# Adds the package to programs that use it in less usual ways, and releases those.
set -eu
. test/shared/new_importer.sh

sed 's|^import specificity|import local/specificity|' "$package/tests/other_types/main.stet" > src/main.stet
cat > expected <<'END'
found, 0 conflicts, 1 beaten, 1 silent
not found, 1 conflict, 1 beaten, 1 silent
not found, 1 conflict, 1 beaten, 1 silent
found, 0 conflicts, 1 beaten, 1 silent
END
release_and_compare

# The package's `must not panic` doesn't bind a caller's equality function, and this one can overflow.
cat > src/main.stet <<'END'
import local/specificity { Dimensions, Rule, Setting }

fn is_near(a: Int, b: Int) -> Bool { (a - b).abs() <= 1 }

fn main() {
  rules: List<Rule<Int>> = [Rule { name: "a", value: 60 }, Rule { name: "b", value: 61 }]
  Console.print("{Setting(Dimensions([]), rules, is_near).audit().size}")
}
END
echo 0 > expected
release_and_compare

# A setting can be a constant, and tasks can share it.
cat > src/main.stet <<'END'
import tasks
import local/specificity { Dimensions, Rule, Setting, equal }

fn new_limit() -> Setting<Int> {
  rules: List<Rule<Int>> = [Rule { name: "pro", when: [("tier", ["pro"])], value: 600 }]
  Setting(Dimensions([("tier", ["free", "pro"])]), rules, equal).with_precedence(["tier"])
    catch _ { panic("these rules are accepted") }
}

const limit: Setting<Int> = new_limit()

fn main() {
  found = tasks.map(["free", "pro"], tier => limit.lookup([("tier", tier)]) is :found(600, _))
  Console.print("{found} {limit.audit().size} {limit.never_winning().size}")
}
END
echo '[false, true] 0 0' > expected
release_and_compare
