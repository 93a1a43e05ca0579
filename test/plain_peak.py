"""The peak table, worked out plainly from each cable's least and greatest force."""
from plain_simplex import Region
from plain_statics import is_cable


def plain_peak(model):
    """Returns the square of the peak tension and the cables' names, or "FALLS" or "undetermined"."""
    holding = Region(model.balance(), [name for name in model.columns if not is_cable(name)])
    if holding.is_empty:
        return "FALLS"

    least, greatest = {}, {}
    for cable in filter(is_cable, model.columns):
        least[cable] = holding.greatest({cable: -1}) ** 2 * model.squared_lengths[cable]
        greatest[cable] = holding.greatest({cable: 1}) ** 2 * model.squared_lengths[cable]
    square = max(greatest.values(), default=0)
    if square == 0:
        return 0, []
    names = [cable.split()[1] for cable in least if least[cable] == square]
    return (square, names) if names else "undetermined"
