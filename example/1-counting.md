# Counting words

Our program reads some text and reports on its words. Here's its outline.

```python file <<tally.py>>
import sys
<<imports>>


def main():
    words = sys.stdin.read().split()
    <<report>>


main()
```

For now, the report is a single number.

```python define <<report>>
print(len(words), "words")
```
