"""What README.md and NOTES.md say that a pipeline does, written without the program's code.
An expression is a tree from Python's own parser. A value is None, a bool, a Fraction, a str, a list
or a dict."""
import ast
import json
import math
import operator
from fractions import Fraction
from typing import NamedTuple

KINDS = [type(None), bool, Fraction, str, list, dict]
WORDS = {"null": None, "true": True, "false": False}
MAX_DIGITS = 1000


class Failure(Exception):
    pass


def of_kind(value, kind):
    if type(value) is not kind:
        raise Failure
    return value


def rank(value):
    """Values sort as their ranks do, and are == if their ranks are."""
    inner = value
    if type(value) is list:
        inner = [rank(item) for item in value]
    elif type(value) is dict:
        inner = [(name, rank(value[name])) for name in sorted(value)]
    return KINDS.index(type(value)), inner


def rounded(number, places):
    if places > MAX_DIGITS:
        return number
    size = Fraction(math.floor(abs(number) * 10**places + Fraction(1, 2)), 10**places)
    return size if number >= 0 else -size


def from_json(text):
    return json.loads(text, parse_int=Fraction, parse_float=Fraction)


def to_json(value):
    if type(value) is list:
        return "[" + ",".join(map(to_json, value)) + "]"
    if type(value) is dict:
        return "{" + ",".join(f"{to_json(name)}:{to_json(value[name])}" for name in value) + "}"
    if type(value) is not Fraction:
        return json.dumps(value, ensure_ascii=False)
    places = 0
    while 10**places % value.denominator:
        places += 1
    whole, fraction = divmod(int(abs(value) * 10**places), 10**places)
    return "-" * (value < 0) + str(whole) + (f".{fraction:0{places}}" if places else "")


ORDERINGS = {ast.Lt: operator.lt, ast.LtE: operator.le, ast.Gt: operator.gt, ast.GtE: operator.ge}
ARITHMETIC = {
    ast.Add: operator.add, ast.Sub: operator.sub, ast.Mult: operator.mul, ast.Mod: operator.mod,
    ast.Div: lambda a, b: rounded(a / b, 12),
}


def combine(sign, a, b):
    if sign in (ast.Eq, ast.NotEq):
        return (rank(a) == rank(b)) == (sign is ast.Eq)
    if a is None or b is None:
        return None
    of_kind(b, type(a))
    if sign in ORDERINGS:
        return ORDERINGS[sign](rank(a), rank(b))
    if sign is ast.Add and type(a) is str:
        return a + b
    if of_kind(b, Fraction) == 0 and sign in (ast.Div, ast.Mod):
        raise Failure
    number = ARITHMETIC[sign](a, b)
    if abs(number) >= 10**MAX_DIGITS or 10**MAX_DIGITS % number.denominator:
        raise Failure
    return number


def whole_number(value):
    if of_kind(value, Fraction).denominator != 1:
        raise Failure
    return int(value)


def look_up(owner, key):
    if owner is None or key is None:
        return None
    if type(owner) is dict:
        return owner.get(of_kind(key, str))
    items, at = of_kind(owner, list), whole_number(key)
    return items[at] if -len(items) <= at < len(items) else None


def call(name, *arguments):
    first, last = arguments[0], arguments[-1]
    if name == "contains" and type(first) is list:
        return rank(last) in map(rank, first)
    if first is None or last is None:
        return None
    if name == "contains":
        return of_kind(last, str) in of_kind(first, str)
    if name == "len":
        return Fraction(len(first if type(first) is list else of_kind(first, str)))
    if name == "lower":
        return of_kind(first, str).lower()
    if name == "split" and of_kind(last, str):
        return of_kind(first, str).split(last)
    if name == "round" and whole_number(last) >= 0:
        return rounded(of_kind(first, Fraction), int(last))
    raise Failure


def evaluate(node, names):
    """`names` is a function that gives each name's value."""
    def value(part):
        return evaluate(part, names)

    def truth(part):
        found = value(part)
        return None if found is None else of_kind(found, bool)

    kind = type(node)
    if kind is ast.Constant:
        return node.value if type(node.value) is str else Fraction(repr(node.value))
    if kind is ast.Name:
        return WORDS[node.id] if node.id in WORDS else names(node.id)
    if kind is ast.Attribute:
        return look_up(value(node.value), node.attr)
    if kind is ast.Subscript:
        return look_up(value(node.value), value(node.slice))
    if kind is ast.UnaryOp and type(node.op) is ast.Not:
        return {None: None, True: False, False: True}[truth(node.operand)]
    if kind is ast.UnaryOp and type(node.op) is ast.USub:
        return combine(ast.Sub, Fraction(0), value(node.operand))
    if kind is ast.BinOp:
        return combine(type(node.op), value(node.left), value(node.right))
    if kind is ast.Compare:
        (sign,), (right,) = node.ops, node.comparators
        return combine(type(sign), value(node.left), value(right))
    if kind is ast.BoolOp:
        deciding, seen = type(node.op) is ast.Or, []
        for part in node.values:
            seen.append(truth(part))
            if seen[-1] is deciding:
                return deciding
        return None if None in seen else not deciding
    if kind is ast.IfExp:
        return value(node.body if truth(node.test) else node.orelse)
    if kind is ast.Call and node.func.id == "coalesce":
        first = value(node.args[0])
        return value(node.args[1]) if first is None else first
    if kind is ast.Call:
        return call(node.func.id, *map(value, node.args))
    if kind is ast.List:
        return list(map(value, node.elts))
    assert kind is ast.Dict, ast.dump(node)
    record = {}
    for name, found in zip(node.keys, map(value, node.values)):
        if name:
            record[name.value] = found
        elif found is not None:
            record.update(of_kind(found, dict))
    return record


def value_in(record, text):
    tree = ast.parse(text, mode="eval").body
    return evaluate(tree, lambda name: record if name == "it" else record.get(name))


def reads_record(text):
    nodes = list(ast.walk(ast.parse(text, mode="eval")))
    functions = [node.func for node in nodes if type(node) is ast.Call]
    names = [node.id for node in nodes if type(node) is ast.Name and node not in functions]
    return any(name not in WORDS for name in names)


def total(aggregate, values):
    values = [value for value in values if value is not None]
    if aggregate == "count":
        return Fraction(len(values))
    if aggregate == "collect":
        return values
    if aggregate in ("min", "max"):
        return {"min": min, "max": max}[aggregate](values, key=rank, default=None)
    added = sum((of_kind(value, Fraction) for value in values), Fraction(0))
    if aggregate == "sum":
        return added
    return rounded(added / len(values), 12) if values else None


def totals_of(totals, records):
    return {
        name: total(aggregate, [value_in(record, text or "it") for record in records])
        for name, aggregate, text in totals
    }


def passed_on(step, records):
    """What a step makes of a whole list. Raises Failure if it fails on any of the records."""
    kind, *parts = step
    if kind == "filter":
        answers = [value_in(record, parts[0]) for record in records]
        return [r for r, yes in zip(records, answers) if yes is not None and of_kind(yes, bool)]
    if kind == "map":
        return [of_kind(value_in(record, parts[0]), dict) for record in records]
    if kind == "flatten":
        found = [value_in(record, parts[0]) for record in records]
        lists = [[] if items is None else of_kind(items, list) for items in found]
        return [{**r, parts[1]: item} for r, items in zip(records, lists) for item in items]
    if kind == "limit":
        return records[: parts[0]]
    if kind == "skip":
        return records[parts[0] :]
    if kind == "running":
        return [{**r, **totals_of(parts[0], records[: at + 1])} for at, r in enumerate(records)]
    if kind == "sort":
        for text, order in reversed(parts[0]):
            records = sorted(records, key=lambda r: rank(value_in(r, text)), reverse=order == "desc")
        return records
    keys, totals = parts
    groups = [] if keys else [({}, [])]
    for record in records:
        key = {name: value_in(record, text) for name, text in keys}
        if all(rank(known) != rank(key) for known, _ in groups):
            groups.append((key, []))
        next(members for known, members in groups if rank(known) == rank(key)).append(record)
    return [{**key, **totals_of(totals, members)} for key, members in groups]


BAD_LINE = "a bad line"


class Stream(NamedTuple):
    records: list
    failed_on: object = None  # What cut the stream short: a step's record, or BAD_LINE.


def fails_on(step, record):
    try:
        passed_on(step, [record])
    except Failure:
        return True
    return False


def apply(step, stream):
    records, failed_on = stream
    if step[0] == "limit" and len(records) >= step[1]:
        failed_on = None
    for at, record in enumerate(records):
        if fails_on(step, record):
            records, failed_on = records[:at], record
            break
    if failed_on is not None and step[0] in ("sort", "group"):
        return Stream([], failed_on)
    return Stream(passed_on(step, records), failed_on)


def apply_all(steps, stream):
    for step in steps:
        stream = apply(step, stream)
    return stream


def as_lines(records):
    return "".join(to_json(record) + "\n" for record in records)


def as_printed(outputs):
    """What `run` prints, given the stream for each output's name."""
    return "".join(
        (f"# {name}\n" if len(outputs) > 1 else "") + as_lines(stream.records)
        for name, stream in outputs.items()
    )


def first(count, stream):
    """What `--first` shows of an output. A failure after that many records doesn't count."""
    return Stream(stream.records[:count]) if len(stream.records) >= count else stream


def allows_more(count, steps):
    """Whether `--first` has to take it that these steps could give more than `count` records."""
    for kind, *parts in reversed(steps):
        if kind == "flatten":
            return True
        if kind == "skip" and count > 0:  # --first 0 doesn't read the records to be skipped.
            count += parts[0]
        if kind == "limit" and parts[0] <= count:
            return False
        if kind == "group" and not parts[0]:
            return count == 0
    return True
