"""A stand-in renderer that writes the layers, says DONE, uses a TCP connection, and hangs.

usage: network.py SCENE [ADDRESS [PORT]]

A scene that has work to finish makes the file "survived" when it's over. If nothing ends the
renderer, it exits 15 seconds later, and so counts as finished.
"""
import os, socket, struct, sys, threading, time

scene, address = (sys.argv[1:] + ["127.0.0.1"])[:2]
listener = socket.socket(socket.AF_INET6 if ":" in address else socket.AF_INET)
listener.setsockopt(socket.SOL_SOCKET, socket.SO_RCVBUF, 65536)
listener.bind((address, 0))
listener.listen()
frame = b"x" * 16_000_000


def connect():
    return socket.create_connection(listener.getsockname()[:2])


def in_thread(work):
    threading.Thread(target=work, daemon=True).start()


def receive(total):
    """Takes that many bytes from the next connection, spread over 4 seconds."""
    peer, _ = listener.accept()
    start, got = time.monotonic(), 0
    while got < total:
        got += len(peer.recv(65536))
        time.sleep(max(0, start + 4 * got / total - time.monotonic()))
    open("survived", "w").close()


def upload():
    connection = connect()
    in_thread(lambda: connection.sendall(frame))
    receive(len(frame))
    return connection


def helper():
    if os.fork() == 0:
        os.setsid()
        connection = connect()
        connection.sendall(frame)
        time.sleep(50)
        os._exit(0)
    receive(len(frame))


def small_buffer():
    """The send queue is refilled at once, so it's the same size whenever it's looked at."""
    connection = connect()
    connection.setsockopt(socket.SOL_SOCKET, socket.SO_SNDBUF, 16384)
    in_thread(lambda: connection.sendall(frame[:4_000_000]))
    receive(4_000_000)
    return connection


def paced():
    """The receiver keeps up, so the send queue is empty whenever it's looked at."""
    connection = connect()
    peer, _ = listener.accept()
    for _ in range(80):
        connection.sendmsg([frame[:20_000]])
        peer.recv(20_000, socket.MSG_WAITALL)
        time.sleep(0.05)
    open("survived", "w").close()
    return connection


def closed():
    """All of it fits in the send queue, which drains after the socket has been closed."""
    with connect() as connection:
        queued = fill(connection)
    receive(queued)


def close_and_wait(connection):
    """With SO_LINGER, close returns once the other end has taken everything."""
    connection.setsockopt(socket.SOL_SOCKET, socket.SO_LINGER, struct.pack("ii", 1, 12))
    connection.close()


def fill(connection):
    time.sleep(1)
    connection.setblocking(False)
    return connection.send(frame)


def lingering():
    connection = connect()
    queued = fill(connection)
    in_thread(lambda: receive(queued))
    close_and_wait(connection)


def stuck_lingering():
    connection = connect()
    fill(connection)
    close_and_wait(connection)
    sys.exit()


def idle():
    return connect()


def stuck():
    in_thread(lambda: connect().sendall(frame))


def download():
    """Reads from another program, until that closes the connection."""
    connection = socket.create_connection((address, int(sys.argv[3])))
    while connection.recv(65536):
        pass
    sys.exit()


def keep_alive():
    def ping():
        connection = connect()
        while True:
            connection.send(b"ping")
            time.sleep(0.1)

    in_thread(ping)


def chat(say, message, seconds):
    """Has `say` pass on the message ten times a second."""
    connection = connect()
    peer, _ = listener.accept()
    start = time.monotonic()
    for count in range(seconds * 10):
        time.sleep(max(0, start + count / 10 - time.monotonic()))
        say(connection, message)
        peer.recv(len(message), socket.MSG_WAITALL)
    open("survived", "w").close()


def chat_by_write():
    """These come to 60% of the allowance."""
    chat(lambda connection, message: os.write(connection.fileno(), message), frame[:2000], 12)


def chat_and_log():
    """Each kind comes to 75% of the allowance."""
    chat(lambda connection, message: (connection.send(message), os.write(1, message)), frame[:2500], 5)


for layer in "a", "b":
    with open(layer, "w") as file:
        file.write("END\n")
print("DONE", flush=True)
still_open = globals()[scene]()
time.sleep(15)
