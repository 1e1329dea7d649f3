"""Rewrites the commonest Python 2 syntax, so that ast can parse an old script. Every line keeps its number."""
import io
import re
import tokenize

BEFORE_STATEMENT = {tokenize.NEWLINE, tokenize.INDENT, tokenize.DEDENT}
COMMA_BECOMES = {"except": " as ", "raise": " from "}


def modernized(code):
    """Raises SyntaxError if the code can't even be split into tokens."""
    lines = io.StringIO(decoded(code).expandtabs(8), newline=None).readlines()
    try:
        tokens = list(tokenize.generate_tokens(iter([*lines, ""]).__next__))
    except (tokenize.TokenError, StopIteration) as error:
        raise SyntaxError(str(error)) from error
    tokens = [token for token in tokens if token.type not in (tokenize.COMMENT, tokenize.NL)]
    for token, replacement in reversed(list(replacements(tokens))):
        (row, start), (_, end) = token.start, token.end
        lines[row - 1] = lines[row - 1][:start] + replacement + lines[row - 1][end:]
    return "".join(lines)


def decoded(code):
    try:
        return code.decode("utf-8-sig")
    except UnicodeDecodeError:
        return code.decode("latin-1")


def replacements(tokens):
    """Gives each token that has to change, with its new text. The result only has to parse and keep its calls."""
    depth, keyword = 0, None
    for before, token, after in zip([None, *tokens], tokens, tokens[1:]):
        word = token.string
        is_first = before is None or before.type in BEFORE_STATEMENT or (depth == 0 and before.string in (";", ":"))
        if is_first:
            keyword = word
        if token.type == tokenize.OP:
            depth += (word in ("(", "[", "{")) - (word in (")", "]", "}"))

        if is_first and word in ("print", "exec") and after.string not in ("(", ">>", "=", ".", ";"):
            if after.type != tokenize.NEWLINE:
                yield token, "0," if word == "print" else "exec(),"
        elif word == "," and depth == 0 and keyword in COMMA_BECOMES:
            yield token, COMMA_BECOMES[keyword]
            keyword = None
        elif word in ("L", "l") and before and before.type == tokenize.NUMBER:
            yield token, ""
        elif word == "<>":
            yield token, "!="
        elif token.end != after.start:
            continue
        elif word == "<" and after.string == ">":
            yield token._replace(end=after.end), "!="
        elif re.fullmatch("0+", word) and after.type == tokenize.NUMBER:
            yield token, "0o"
        elif word.lower() == "ur" and after.type == tokenize.STRING:
            yield token, "r"
