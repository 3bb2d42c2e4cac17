"""Random pipelines and records, with every operator, function and total, and every kind of value.
Most parts get the kind of value that they need, so that runs go on for a while before one fails."""
import json
import random
from typing import NamedTuple

import model
import program

# What a field may hold in the input, as JSON. Several of these are one value, spelled in two ways.
SAMPLES = {
    "number": ["0", "1", "1.0", "2", "3", "-1", "-7", "0.5", "5e-1", "2.25", "-0.125", "10", "1e1",
               "0.1", "19.99", "12345678901234567890"],
    "text": ['""', '"a"', '"\\u0061"', '"B"', '"a,b"', '"1"', '"É"', '"\\"\\n"', '"ｚ"', '"😀"'],
    "bool": ["true", "false"],
    "list": ["[]", "[1]", "[1.0]", "[1,2,0.5]", "[2,null]", "[3,1,1]", '["a",1]', "[[1],[]]",
             '[{"n":1,"t":"a"}]', '[{"t":"a","n":1}]'],
    "record": ["{}", '{"n":1,"t":"a"}', '{"t":"a","n":1.00}', '{"n":2}', '{"n":null}', '{"t":"b"}'],
}
FIELDS = {"n": "number", "m": "number", "t": "text", "b": "bool", "l": "list", "r": "record"}

# "\udcff" stands for a byte that isn't UTF-8.
BAD_LINES = ['{"n":', "oops", "[1]", "{}{}", '{"n":1,"n":2}', '{"n":1e9999}', '{"t":"\udcff"}']

# How tightly an expression binds.
CHOICE, OR, AND, NOT, COMPARISON, SUM, PRODUCT, NEGATIVE, ATOM = range(9)


def infix(symbols, level, left, right):
    first = level + 1 if level == COMPARISON else level
    return [(level, f"%s {symbol} %s", (left, first), (right, level + 1)) for symbol in symbols]


def atom(pattern, *kinds):
    return (ATOM, pattern, *((kind, CHOICE) for kind in kinds))


# The ways to make each kind: the level, the pattern, and each operand's kind and loosest level.
FORMS = {
    "number": [
        *infix("+-", SUM, "number", "number"), *infix(["*", "/", "%%"], PRODUCT, "number", "number"),
        (NEGATIVE, "-%s", ("number", NEGATIVE)), (ATOM, "%s.n", ("record", ATOM)),
        (ATOM, "%s[-1]", ("list", ATOM)), (ATOM, "%s[%s]", ("list", ATOM), ("number", CHOICE)),
        atom("len(%s)", "text"), atom("len(%s)", "list"), atom("round(%s, 1)", "number"),
        atom("round(%s, %s)", "number", "number"),
    ],
    "text": [
        *infix("+", SUM, "text", "text"), atom("lower(%s)", "text"),
        (ATOM, '%s["t"]', ("record", ATOM)),
    ],
    "bool": [
        *infix(["or"], OR, "bool", "bool") * 3, *infix(["and"], AND, "bool", "bool") * 3,
        *[(NOT, "not %s", ("bool", NOT))] * 3, *infix(["==", "!="], COMPARISON, "any", "any"),
        *infix(["==", "<", "<=", ">", ">="], COMPARISON, "number", "number"),
        *[infix([symbol], COMPARISON, kind, kind)[0] for symbol, kind in
          [("<", "text"), ("<=", "list"), (">", "record"), (">=", "bool"), ("==", "record")]],
        atom("contains(%s, %s)", "text", "text"), atom("contains(%s, %s)", "list", "any"),
    ],
    "list": [
        atom("[%s, %s]", "number", "number"), atom("[%s]", "any"),
        atom("split(%s, %s)", "text", "text"), atom('split(%s, ",")', "text"),
    ],
    "record": [
        atom('{"t": %s, "n": %s}', "text", "number"),
        (ATOM, '{"b": %s, **%s, "a b": 1}', ("bool", CHOICE), ("record", ATOM)),
    ],
}
CONSTANTS = {
    "number": ["0", "1", "2", "3", "0.5", "1.50"], "text": ['"a"', '","', '"É\\n"'],
    "bool": ["true", "false"], "list": ["[]", "[2, 1]"], "record": ["{}", "it"],
}


class Case(NamedTuple):
    pipeline: str  # Each step has a line to itself.
    input: str
    outputs: dict  # The model's stream for each output's name.
    chains: dict  # The steps that lead to each output.
    bad_line: int = None  # The number of the input's first bad line.

    def fuse(self, command, *options):
        return program.run(self.pipeline, command, *options, input=self.input)


def step_text(step):
    def totals_text(totals):
        return "{" + ", ".join(f"{name}: {how}({text})" for name, how, text in totals) + "}"

    kind, *parts = step
    if kind == "flatten":
        return f"flatten {parts[0]} as {parts[1]}"
    if kind == "running":
        return f"running {totals_text(parts[0])}"
    if kind == "sort":
        return "sort by " + ", ".join(f"{text} {order}" for text, order in parts[0])
    if kind == "group":
        keys = ", ".join(f"{name}: {text}" for name, text in parts[0])
        totals = totals_text(parts[1]) if parts[1] or not keys else ""
        return f"group {'by ' * bool(keys)}{keys} {totals}"
    return f"{kind} {parts[0]}"


class Generator(random.Random):
    def __init__(self, seed):
        super().__init__(seed)
        self.wrong_operands = self.choice([0, 0, 0.05])
        self.wrong_fields = self.choice([0, 0.1, 0.25])

    def kind_for(self, wanted, chance_of_any):
        is_free = wanted == "any" or self.random() < chance_of_any
        return self.choice(list(SAMPLES)) if is_free else wanted

    def record(self, number):
        fields = [f'"id":{number}']
        for name in self.sample(list(FIELDS), self.randint(4, len(FIELDS))):
            sample = self.choice(SAMPLES[self.kind_for(FIELDS[name], self.wrong_fields)])
            fields.append(f'"{name}":{sample if self.random() < 0.9 else "null"}')
        return "{" + ",".join(fields) + "}"

    def expression(self, wanted, loosest=CHOICE, depth=None):
        kind = self.kind_for(wanted, self.wrong_operands)
        depth = self.randrange(4) if depth is None else depth
        if depth == 0 or self.random() < 0.15:
            fields = [name for name in FIELDS if FIELDS[name] == kind]
            text = self.choice(self.choices([fields, CONSTANTS[kind], ["null"]], [14, 5, 1])[0])
            return f"({text})" if text[0].isdigit() and loosest == ATOM else text

        either = [
            atom("coalesce(%s, %s)", kind, kind),
            (CHOICE, "%s if %s else %s", (kind, OR), ("bool", OR), (kind, CHOICE)),
        ]
        level, pattern, *operands = self.choice(FORMS[kind] if self.random() < 0.8 else either)
        text = pattern % tuple(self.expression(*operand, depth - 1) for operand in operands)
        return f"({text})" if level < loosest or self.random() < 0.05 else text

    def sort_key(self):
        """One that reads nothing from the record would be refused."""
        key = self.expression("any")
        return key if model.reads_record(key) else self.sort_key()

    def totals(self, names, aggregates):
        totals = []
        for name in names:
            aggregate = self.choice(aggregates)
            of = self.expression("number" if aggregate in ("sum", "avg") else "any")
            totals.append((name, aggregate, "" if aggregate == "count" and len(of) % 2 else of))
        return totals

    def step(self):
        kind = self.choice(["filter", "map", "flatten", "limit", "skip", "running", "sort", "group"])
        aggregates = ["count", "sum", "avg", "min", "max"]
        if kind == "filter":
            return kind, self.expression("bool")
        if kind == "map":
            names = self.sample(list(FIELDS), 3)
            fields = [f"{json.dumps(name)}: {self.expression(FIELDS[name])}" for name in names]
            changed = "{**it, " + ", ".join(fields) + "}"
            return kind, changed if self.random() < 0.8 else self.expression("record")
        if kind == "flatten":
            return kind, self.expression("list"), self.choice(["m", "item"])
        if kind in ("limit", "skip"):
            return kind, self.choice([0, 1, 2, 2, 3, 5])
        if kind == "running":
            return kind, self.totals(self.sample(["m", "x", "y"], self.randint(1, 2)), aggregates)
        if kind == "sort":
            orders = self.choices(["", "asc", "desc", "desc"], k=self.randint(1, 3))
            return kind, [(self.sort_key(), order) for order in orders]
        names = self.sample(list(FIELDS), self.randrange(3))
        keys = [(name, self.expression(self.choice([FIELDS[name], "any"]))) for name in names]
        return kind, keys, self.totals(["x", "y"][: self.randrange(3)], aggregates + ["collect"])


def draw_pipeline(rng, draw_steps, text_of, most_names, output_chance):
    """Each name adds some steps to an earlier one. Returns the pipeline's text, and the steps that
    lead to each output."""
    lines, chains, outputs = ["source s0"], [[]], {}
    last = rng.randint(1, most_names)
    for number in range(1, last + 1):
        start, added = rng.randrange(number), draw_steps()
        lines += [f"s{number} = s{start}", *(f"  | {text_of(step)}" for step in added)]
        chains.append(chains[start] + added)
        if number == last or rng.random() < output_chance:
            lines.append(f"output s{number}")
            outputs[f"s{number}"] = chains[-1]
    return "\n".join(lines), outputs


def mixed_case(seed, has_bad_line=False):
    rng = Generator(seed)
    records = [rng.record(number) for number in range(rng.choice([0, 1, 4, 8, 8, 12, 25]))]
    source = model.Stream([model.from_json(record) for record in records])
    bad_line = rng.randint(1, len(records) + 1) if has_bad_line else None
    if bad_line:
        source = model.Stream(source.records[: bad_line - 1], model.BAD_LINE)
        for line in rng.choices(BAD_LINES, k=rng.randint(1, 2)):
            records.insert(bad_line - 1, line)

    # There are few steps to choose from, so that chains often begin alike.
    steps = [rng.step() for _ in range(5)]

    def draw_steps():
        return rng.choices(steps, k=rng.randint(0, 2)) + [("limit", 4)] * (rng.random() < 0.3)

    pipeline, chains = draw_pipeline(rng, draw_steps, step_text, most_names=6, output_chance=0.6)
    outputs = {name: model.apply_all(chain, source) for name, chain in chains.items()}
    return Case(pipeline, "".join(record + "\n" for record in records), outputs, chains, bad_line)
