"""The Python side of ini.stet."""
import codecs
import configparser
import io
import re

from stet import Entry, NotIni, Section


class Parser(configparser.ConfigParser):
    # The usual pattern runs to a line's last bracket, which may be in a comment.
    SECTCRE = re.compile(r"\[(?P<header>[^]]+)\]")

    # The usual pattern takes a colon too, and minutes over a line with a long gap in it.
    OPTCRE = re.compile(r"(?P<option>[^=]+)(?P<vi>=)(?P<value>.*)")

    COMMENT_PREFIXES = ("#", ";")

    def __init__(self):
        # No header can name this default section, so [DEFAULT] lends its keys to no other.
        super().__init__(
            comment_prefixes=self.COMMENT_PREFIXES, interpolation=None, default_section="]"
        )

    def optionxform(self, key):
        return key


def decode(file):
    """WIF names no encoding, and older weaving programs write Windows-1252."""
    if file.startswith((codecs.BOM_UTF16_LE, codecs.BOM_UTF16_BE)):
        return file.decode("utf-16", errors="replace")
    file = file.removeprefix(codecs.BOM_UTF8)
    try:
        return file.decode("utf-8")
    except UnicodeDecodeError:
        return file.decode("cp1252", errors="replace")


PRIVATE_NAME = re.compile(r"\s*private(?![a-z0-9])", re.IGNORECASE)


def without_private_sections(lines):
    """A program may put anything in its own sections. Their lines are emptied and not dropped, so
    that the others keep their numbers."""
    is_private = False
    for line in lines:
        if heading := Parser.SECTCRE.match(line):
            is_private = PRIVATE_NAME.match(heading["header"]) is not None
        yield "" if is_private else line


def stopping_at_free_text(lines):
    """configparser would read on and list every such line, which takes minutes in a large file."""
    for number, line in enumerate(lines, 1):
        yield line  # This comes first, since configparser may have a better reason to refuse it.
        is_skipped = not line or line.startswith(Parser.COMMENT_PREFIXES)
        if not (is_skipped or Parser.OPTCRE.match(line) or Parser.SECTCRE.match(line)):
            raise NotIni(f"line {number} is neither a [section] nor a key=value")


def parse(file):
    text = decode(file).rstrip("\x1a")  # DOS ends a file with Ctrl-Z.

    # configparser would join an indented line to the value above it, but WIF has no such rule.
    lines = (line.strip() for line in io.StringIO(text, newline=None))

    parser = Parser()
    try:
        parser.read_file(stopping_at_free_text(without_private_sections(lines)))
    except configparser.DuplicateSectionError as error:
        raise NotIni(f"line {error.lineno} starts [{error.section}] a second time")
    except configparser.DuplicateOptionError as error:
        raise NotIni(f"line {error.lineno} gives {error.option} a second time in [{error.section}]")
    except configparser.MissingSectionHeaderError as error:
        raise NotIni(f"line {error.lineno} comes before any [section]")

    return [
        Section(name.strip(), [Entry(key, value) for key, value in parser.items(name)])
        for name in parser.sections()
    ]
