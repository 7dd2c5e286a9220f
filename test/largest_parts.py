"""Go code that largest.py and largest_lower.py both build their comparisons from."""

# The most fields that a comparison may have, and the most scattered constants for one of them.
FIELDS = [f"F{at}" for at in range(6)]
NAMES = [f'"name {at}."' for at in range(15)]


def each_field(call, fields=FIELDS):
    return "cmp.Or(" + ", ".join(call.replace("$", field) for field in fields) + ")"


def cases(constants):
    return "; ".join(f"case {constant}: return {rank}" for rank, constant in enumerate(constants))
